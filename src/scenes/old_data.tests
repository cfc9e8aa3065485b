// Opening the data that an earlier version saved.
import server/scenarios { start }
import ./helpers {
  analyst, asked_in, claim_one, claim_run, fate_of, job_of, plan_in, plan_of, streaks, with_files,
  with_token, withdraw, withdrawn_in,
}

with scenarios

// The store's journal, as written by the last build that kept crash messages in their runs. Its
// study has the levels [1, 3], a budget of 50, five candidates and the machines A, B and C. In its
// one run, A crashed on candidate 1.
const old_journal_0: [u8] = embed "../old_data/state.0"
const old_journal_1: [u8] = embed "../old_data/state.1"
const old_study = "/studies/06648d0a05c6c8c2ed4557c811c7f920"
const old_key_of_a = "f24dbebee8708340a9f6c07a61b3777e"
const old_key_of_b = "6c7a71814540c148aef7e65d037ba941"

fn with_old_data(scene: fn()) {
  with_files([("data/state.0", old_journal_0), ("data/state.1", old_journal_1)], scene)
}

test "data from before crash messages moved to disk opens, with its message" {
  with_old_data(() => {
    runs = analyst().get("{old_study}/runs")
    expect runs.int_at("items.size") == 1 and runs.text_at("items.0.outcome") == "crashed"
    expect runs.text_at("items.0.message") == "out of memory"
    expect analyst().get(old_study).int_at("max_crashes_in_a_row") == 10
    expect streaks(old_study) == [(0, false), (0, false), (0, false)]
    expect job_of(claim_run(with_token("B", old_key_of_b))) == (1, 0)

    start([])
    expect analyst().get("{old_study}/runs").text_at("items.0.message") == "out of memory"
  })
}

test "a retry that was waiting in old data may go to the machine that crashed" {
  with_old_data(() => {
    // Setting candidate 1 aside for a moment puts B to work without its taking the retry.
    _ = analyst().patch(old_study, `{"max_crashes":1}`)
    _ = claim_one(with_token("B", old_key_of_b), 2)
    _ = analyst().patch(old_study, `{"max_crashes":3}`)
    _ = claim_one(with_token("A", old_key_of_a), 1)
  })
}

test "a study in old data keeps nothing for finalists" {
  with_old_data(() => {
    expect asked_in(analyst().get(old_study)) == (0, 0)
    expect plan_of(old_study) == (0, 0, [0, 0])
    expect plan_in(analyst().patch(old_study, `{"finalists":2}`)) == (1, 5, [3, 1])
  })
}

test "nobody is withdrawn in old data, and anyone can be" {
  with_old_data(() => {
    expect withdrawn_in("{old_study}/candidates").is_empty()
    expect withdraw(old_study, 1, 2) == 2  // One was waiting for a retry, and one was untried.
    expect fate_of(old_study, 2) == ("withdrawn", true)
    _ = claim_one(with_token("B", old_key_of_b), 3)
  })
}
