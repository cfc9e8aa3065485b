// Claiming a run, and reporting its result.
import tasks
import server/scenarios { power_loss, start }
import ./helpers {
  analyst, claim_run, enroll, job_of, new_study, ranking, report, spending, with_server,
}

with scenarios

// ## Claims

test "a machine claims the candidates in order, until there are none" {
  with_server(() => {
    study = new_study(candidates: 2)
    machine = enroll(study, "A")
    for number in 1..=2 {
      run = claim_run(machine)
      expect run.int_at("candidate") == number and run.int_at("settings.window") == number
      expect run.int_at("level") == 0 and run.int_at("effort") == 1
    }

    expect claim_run(machine).text_at("study_status") == "active"
    expect spending(study) == (0, 2)
  })
}

test "machines that claim at once get different candidates, within the budget" {
  with_server(() => {
    study = new_study(budget: 2, candidates: 5)
    machines = List.filled_by(4, i => enroll(study, "rig{i}"))
    replies = simulate(only: [], () => tasks.map_index(4, i => claim_run(machines[i])))
    runs = replies.filter(reply => reply.status() == 201)
    expect runs.map(run => run.int_at("candidate")).sorted() == [1, 2]
    expect spending(study) == (0, 2)
  })
}

// Each simulation has a different crash, power loss, full disk or failed sync.
test "whatever fails, a claim that's sent again holds its effort once" {
  set_time_limit(120s)
  with_server(() => {
    study = new_study(levels: [1, 3, 9], candidates: 4, promote_one_in: 2)
    machine = enroll(study, "A")
    for error in [0.9, 0.4] { _ = report(machine, claim_run(machine), error) }
    clients = List.filled_by(2, i => machine.with_header("idempotency-key", "claim-{i}"))
    replies = simulate(() => tasks.map_index(2, i => claim_run(clients[i])))
    retries = clients.map(client => claim_run(client))
    for i, reply in replies {
      if reply.end is :status(201) { expect reply.text_at("id") == retries[i].text_at("id") }
    }

    expect retries.map(run => job_of(run)).sorted() == [(2, 1), (3, 0)]
    expect spending(study) == (2, 3)
  })
}

// ## Results

test "a run is reported once, by its own machine, with a finite error" {
  with_server(() => {
    study = new_study(candidates: 1)
    machine = enroll(study, "A")
    run = claim_run(machine)
    expect report(enroll(study, "other"), run, 1.0).status() == 404
    for error in ["null", "1e999", `"NaN"`] {
      body = "\{\"error\":{error},\"state\":\"\"}"
      expect machine.post("/runs/{run.text_at("id")}/result", body).status() == 400
    }

    statuses =
      simulate(only: [], () => tasks.map_index(2, i => report(machine, run, F64(i)).status()))
    expect statuses.sorted() == [204, 409]
    expect ranking(study, 0) == [1] and spending(study) == (1, 0)
  })
}

test "a result and its saved state outlast a power failure" {
  with_server(() => {
    study = new_study(candidates: 1)
    machine = enroll(study, "A")
    expect report(machine, claim_run(machine), 0.5).status() == 204
    power_loss()
    start([])
    expect ranking(study, 0) == [1]
    expect analyst().get("{study}/candidates/1/states/0").text_at("state") == "weights of 1 at 0"
    expect analyst().get("{study}/candidates/1/states/1").status() == 404
  })
}

test "whatever fails, an acknowledged result is kept with its state" {
  set_time_limit(120s)
  with_server(() => {
    study = new_study(levels: [1, 3, 9], candidates: 2, promote_one_in: 2)
    machine = enroll(study, "A")
    runs = List.filled_by(2, _ => claim_run(machine))
    replies = simulate(() => tasks.map_index(2, i => report(machine, runs[i], F64(i))))
    saved = ranking(study, 0)
    expect spending(study) == (saved.size, 2 - saved.size)
    for i, reply in replies {
      if reply.end is :status(204) { expect saved.has(i + 1) }
      expect report(machine, runs[i], F64(i)).status() == if saved.has(i + 1) { 409 } else { 204 }
      expect analyst().get("{study}/candidates/{i + 1}/states/0").contains("weights of {i + 1}")
    }

    expect ranking(study, 0) == [1, 2] and spending(study) == (2, 0)
  })
}
