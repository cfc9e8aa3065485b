// What a crash does to its candidate, and what's kept of its message.
import json
import random
import server/scenarios { becomes_true, start }
import ./helpers {
  analyst, claim_each, claim_one, claim_run, crash, enroll, enroll_with_path, job_of, new_study,
  outcome_of, ranking, report, spending, with_server, work_to_the_end,
}

with scenarios

test "a crash is no result, and its candidate is tried again first" {
  with_server(() => {
    study = new_study(levels: [1, 3, 9], candidates: 3, promote_one_in: 2)
    machine = enroll(study, "A")
    _ = report(machine, claim_run(machine), 0.9)
    run = claim_run(machine)
    expect crash(machine, run).status() == 204
    expect report(machine, run, 0.1).status() == 409
    expect ranking(study, 0) == [1] and spending(study) == (2, 0)

    // Had the crash counted as a poor score, candidate 1 would now be in the top half.
    again = claim_run(machine)
    expect job_of(again) == (2, 0)
    _ = report(machine, again, 0.1)
    expect job_of(claim_run(machine)) == (2, 1)
  })
}

test "a promotion outlasts a crash, which costs only the effort that was used" {
  with_server(() => {
    study = new_study(levels: [1, 3, 9], candidates: 3, promote_one_in: 2)
    machine = enroll(study, "A")
    runs = List.filled_by(3, _ => claim_run(machine))
    for i in 0..2 { _ = report(machine, runs[i], F64(i)) }
    longer = claim_run(machine)
    expect crash(machine, longer, `{"effort_used":3}`).status() == 400
    expect crash(machine, longer, `{"effort_used":1}`).status() == 204
    expect spending(study) == (3, 1)

    _ = report(machine, runs[2], -1.0)  // This pushes candidate 1 out of the top half.
    again = claim_run(machine)
    expect job_of(again) == (1, 1)
    expect machine.get("/runs/{again.text_at("id")}/state").text_at("state") == "weights of 1 at 0"
  })
}

test "a candidate that keeps crashing is set aside" {
  with_server(() => {
    machine = enroll(new_study(candidates: 2), "A")
    for number in [1, 1, 1, 2] {
      run = claim_run(machine)
      expect job_of(run) == (number, 0)
      _ = crash(machine, run)
    }
  })
}

test "allowing more crashes brings back the candidates that were set aside" {
  with_server(() => {
    study = new_study(levels: [1, 3, 9], candidates: 2, promote_one_in: 2)
    machine = enroll(study, "A")
    work_to_the_end(machine, _ => none)
    expect analyst().patch(study, `{"max_crashes":4}`).text_at("status") == "active"
    work_to_the_end(machine, number => F64(number))
    expect ranking(study, 0) == [1, 2] and ranking(study, 1) == [1]
  })
}

// ## Messages

// Has a run of 40 crash with each message, and returns the messages that are kept.
fn kept_of(messages: [Text]) -> List<Text> {
  study = new_study(levels: [40, 80], budget: 200, candidates: messages.size)
  machine = enroll(study, "A")
  runs = messages.map(_ => claim_run(machine))
  for i, message in messages {
    body = json.object().put("effort_used", 1).put("message", message).finish()
    expect crash(machine, runs[i], body).status() == 204
  }

  expect spending(study) == (messages.size, 0)
  listed = analyst().get("{study}/runs")
  start([])
  expect analyst().get("{study}/runs").body == listed.body
  List.filled_by(messages.size, i => listed.text_at("items.{i}.message"))
}

test "a long crash message is cut to its end, and the report is accepted" {
  with_server(() => {
    whole = "x".repeat(16_384)
    cut = "[cut] " + "x".repeat(16_375) + "END"
    sent = [whole, "x".repeat(20_000) + "END", "x".repeat(1_000_000) + "END", "€".repeat(10_000)]
    expect kept_of(sent) == [whole, cut, cut, "[cut] " + "€".repeat(5_459)]
  })
}

test "a crash is listed with its charge and its message, and a lapse has no message" {
  with_server(() => {
    study = new_study(levels: [4, 8], candidates: 3)
    a = enroll(study, "A")
    (b, path) = enroll_with_path(study, "B")
    runs = claim_each(a, [1, 2])
    _ = claim_one(b, 3)
    _ = crash(a, runs[0], `{}`)
    long = json.object().put("effort_used", 0).put("message", "x".repeat(16_385)).finish()
    _ = crash(a, runs[1], long)
    _ = analyst().delete(path)
    expect becomes_true(2s, () => outcome_of(study, 2) == "lapsed")

    listed = analyst().get("{study}/runs")
    expect List.filled_by(3, i => outcome_of(study, i)) == ["crashed", "crashed", "lapsed"]
    expect List.filled_by(3, i => listed.int_at("items.{i}.spent")) == [4, 0, 4]
    expect listed.text_at("items.0.message") == ""
    expect listed.text_at("items.1.message") == "[cut] " + "x".repeat(16_378)
    expect not listed.json_at("items.2").contains("message")
  })
}

// It has characters of every size, and some that JSON escapes. Most are close to 16 KiB.
fn draw_message(edit rng: random.Rng) -> Text {
  pieces: List<Str> = ["x", "\n", "\"", "\u{1}", "é", "€", "😀"]
  size = if rng.below(4) == 0 { 1 + rng.below(70_000) } else { 16_378 + rng.below(12) }
  var message = ""
  while message.size < size { message.add(pieces[rng.below(pieces.size)]) }
  message
}

test "any crash message is kept whole, or else as much of its end as fits" (seed: u64) {
  set_time_limit(120s)
  with_server(() => {
    var rng = random.new(seed)
    sent = List.filled_by(4, _ => draw_message(edit rng))
    for i, kept in kept_of(sent) {
      if sent[i].size <= 16_384 {
        expect kept == sent[i]
        continue
      }

      end = kept.strip_prefix("[cut] ") else panic("it's marked as cut")
      lost = sent[i].strip_suffix(end) else panic("it's the message's end")
      last_lost = lost.char_list().last() else panic("some of it was cut")
      expect kept.size <= 16_384 < kept.size + last_lost.utf8_size()
    }
  })
}
