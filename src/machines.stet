// The routes by which analysts give outside machines a key to one study, take it away, and resume a
// machine that's paused.
import codec
import error
import json { Json }
import server/auth
import server/http { Created, Reply, Request, Response }
import server/jobs
import server/saved_state { Tx }
import server/verbs { Verbs }
import ./access { Analyst }
import ./outcomes
import ./paging { Listing, Wanted }
import ./state { database, Machine, Name, Number, State, Study }

pub fn add_routes(edit router: http.Router<Text>) {
  router.write("POST /studies/:id/machines", enroll)
  router.read("GET /studies/:id/machines", list)
  router.write("DELETE /studies/:id/machines/:machine_id", revoke)
  router.write("POST /studies/:id/machines/:machine_id/resume", resume)
  router.background(
    () => jobs.when_due(database, state => state.machines.times(it => it.next_lapses), lapse_some)
  )
}

data MachineView is Json {
  id: Text,
  name: Text,
  revoked: Bool,
  crashes_in_a_row: Int,
  paused: Bool,
}

fn view_of(id: Str, machine: Machine, study: Study) -> MachineView {
  MachineView {
    id,
    name: machine.name,
    revoked: machine.key_hash is none,
    crashes_in_a_row: machine.crashes_in_a_row,
    paused: machine.is_paused(study),
  }
}

data NewMachine is Json { name: Name }

fn enroll(analyst: Analyst, request: Request, id: Str, new: NewMachine) -> Response {
  key = auth.new_token()
  database.write(request, analyst, (state, tx) => {
    study = error.found(state.studies.get(id))
    machine_id = tx.new_id()
    machine = Machine { study: id, name: new.name, key_hash: codec.hex(key.hash) }
    state.machines.insert(machine_id, machine)
    Created(view_of(machine_id, machine, study)).respond().with_token("key", key)
  })
}

fn list(_: Analyst, request: Request, id: Str, wanted: Wanted) -> Listing<MachineView> {
  database.read(request, state => {
    study = error.found(state.studies.get(id))
    rows = state.machines.all_with_key(it => it.study, id)
    paging.listing(
      rows.page(wanted.from, wanted.limit, (key, machine) => view_of(key, machine, study))
    )
  })
}

// The row stays, so that analysts can still tell which machine made each run. Its runs lapse in
// later changes, since this one has to be small enough to save on a full disk.
fn revoke(analyst: Analyst, request: Request, id: Str, machine_id: Str) -> Response {
  database.write(request, analyst, (state, tx) => {
    if state.machines.get(machine_id)?.study != id { fail error.not_found() }
    is_at_work = state.runs.count_by(it => it.under_way, (id, machine_id)) > 0
    _ = state.machines.update(machine_id, machine => {
      machine.key_hash = none
      if is_at_work { machine.next_lapses = tx.now }
    })

    tx.allow_when_full()
    http.empty(204)
  })
}

// Other writers wait for a change, and a machine may have any number of runs under way.
const lapses_per_change = 500

fn lapse_some(edit state: State, edit _tx: Tx, machine_id: Str) {
  claim identical(state.results, (old state).results)
  claim every id: Text {
    if (old state).runs.row(id)?.machine != machine_id {
      identical(state.runs.row(id), (old state).runs.row(id))
    }
  }

  machine = state.machine(machine_id)
  if machine.key_hash is not none { panic("only a revoked machine's runs are due to lapse") }
  under_way = state.runs.all_with_key(it => it.under_way, (machine.study, machine_id))
  ids = under_way.limit(lapses_per_change).keys()
  for id in ids {
    // Each run that has changed is this machine's, has lapsed, and is recorded on its candidate.
    invariant every other: Text {
      identical(state.runs.row(other), (old state).runs.row(other))
        or (state.runs.row(other) is some(run)
          and run.machine == machine_id
          and run.outcome is :lapsed
          and state.candidates.row((run.study, run.number))?.crashed_on == machine_id)
    }

    // No candidate is charged twice, since it has just one run under way.
    invariant if (old state).is_consistent() {
      state.is_consistent() and every key: (Text, Number) {
        identical(state.candidates.row(key), (old state).candidates.row(key))
          or ((old state).candidates.row(key) is some(was)
            and state.candidates.row(key) is some(now)
            and was.stage is :running
            and now.stage is :crashed
            and now.level == was.level
            and now.crashes == was.crashes + 1)
      }
    }

    outcomes.record_lapse(edit state, id)
  }

  next_lapses = if ids.size < lapses_per_change {
    none
  } else {
    machine.next_lapses.map(due => due + 1ms)
  }

  _ = state.machines.update(machine_id, it => { it.next_lapses = next_lapses })
}

fn resume(analyst: Analyst, request: Request, id: Str, machine_id: Str) -> Response {
  database.write(request, analyst, (state, _) => {
    if state.machines.get(machine_id)?.study != id { fail error.not_found() }
    _ = state.machines.update(machine_id, machine => { machine.crashes_in_a_row = 0 })
    http.json_of(200, view_of(machine_id, state.machine(machine_id), state.study(id)))
  })
}
