// The checks that go through every route. The other scenes are in src/scenes, by subject.
import json
import server/access_test { Customer }
import server/request_search
import server/scenarios { anonymous }
import server/two_worlds
import ./scenes/helpers {
  analyst, claim_run, crash, enroll, enroll_with_path, new_study, report, with_server,
  work_to_the_end,
}

with scenarios

// What's kept apart here is a study's machines. Analysts are staff, who see every study.
fn set_up_study(name: Str) -> Customer {
  study = new_study(levels: [1, 3, 9], budget: 40, promote_one_in: 2, name: name)
  settings = List.filled(12, json.quote(name)).join(",")
  _ = analyst().post("{study}/candidates", "\{\"settings\":[{settings}]}")
  machine = enroll(study, name)
  (spare, spare_path) = enroll_with_path(study, "{name}-spare")
  _ = crash(machine, claim_run(machine), json.object().put("message", name).finish())
  for worker in [machine, spare] {
    for error in [0.9, 0.4] {
      result = json.object().put("error", error).put("state", name).finish()
      _ = worker.post("/runs/{claim_run(worker).text_at("id")}/result", result)
    }

    longer = "/runs/{claim_run(worker).text_at("id")}"
    _ = worker.post("{longer}/heartbeat", "")
    expect worker.get("{longer}/state").text_at("state") == name
  }

  Customer {
    people: [machine, spare],
    staff: [analyst()],
    staff_only: ["/studies/*"],
    leavers: [(spare, analyst().new_request("DELETE", spare_path, ""))],
  }
}

test "each route keeps one study's machines from another's data" {
  set_time_limit(5m)
  access_test.run(with_server, set_up_study)
}

test "nothing that a machine is sent depends on another study's runs" {
  set_time_limit(120s)
  two_worlds.run(with_server, worlds => {
    own = new_study(levels: [1, 3, 9], candidates: 4, promote_one_in: 2)
    insider = enroll(own, "insider")
    study = new_study(levels: [1, 3, 9], candidates: 3, promote_one_in: 2, name: "other")
    outsider = enroll(study, "outsider")
    _ = report(outsider, claim_run(outsider), 0.9)
    hidden = worlds.secretly(owner: analyst(), outsiders: [outsider, anonymous()], () => {
      _ = crash(insider, claim_run(insider))
      for error in [0.1, 0.2] { _ = report(insider, claim_run(insider), error) }
      claim_run(insider)
    })

    expect outsider.get("/runs/{hidden.text_at("id")}/state").status() == 404
    expect outsider.post("/runs/{hidden.text_at("id")}/heartbeat", "").status() == 404
    expect report(outsider, hidden, 0.1).status() == 404
    expect crash(outsider, hidden, `{"effort_used":99}`).status() == 404
    work_to_the_end(outsider, _ => 0.5)
  })
}

// This fails if a generated request breaks a rule in state_rules.stet, panics or gets a 500.
test "no sequence of requests breaks a rule" (seed: request_search.Seed) {
  set_time_limit(5m)
  request_search.run(with_server, seed, name => {
    Customer { people: [analyst()] + set_up_study(name).people }
  })
}
