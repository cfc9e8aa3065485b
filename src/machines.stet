// The routes by which analysts give outside machines a key to one study, take it away, and resume a
// machine that's paused.
import codec
import error
import json { Json }
import server/auth
import server/http { Created, Reply, Request, Response }
import server/verbs { Verbs }
import ./access { Analyst }
import ./paging { Listing, Wanted }
import ./state { database, Machine, Name, State, Study }

pub fn add_routes(edit router: http.Router<Text>) {
  router.write("POST /studies/:id/machines", enroll)
  router.read("GET /studies/:id/machines", list)
  router.write("DELETE /studies/:id/machines/:machine_id", revoke)
  router.write("POST /studies/:id/machines/:machine_id/resume", resume)
}

data MachineView is Json {
  id: Text,
  name: Text,
  revoked: Bool,
  crashes_in_a_row: Int,
  paused: Bool,
}

fn view_of(id: Str, machine: Machine, study: Study) -> MachineView {
  MachineView {
    id,
    name: machine.name,
    revoked: machine.is_revoked(),
    crashes_in_a_row: machine.crashes_in_a_row,
    paused: machine.is_paused(study),
  }
}

data NewMachine is Json { name: Name }

fn enroll(analyst: Analyst, request: Request, id: Str, new: NewMachine) -> Response {
  key = auth.new_token()
  database.write(request, analyst, (state, tx) => {
    study = error.found(state.studies.get(id))
    machine_id = tx.new_id()
    machine = Machine { study: id, name: new.name, key_hash: codec.hex(key.hash) }
    state.machines.insert(machine_id, machine)
    Created(view_of(machine_id, machine, study)).respond().with_token("key", key)
  })
}

fn list(_: Analyst, request: Request, id: Str, wanted: Wanted) -> Listing<MachineView> {
  database.read(request, state => {
    study = error.found(state.studies.get(id))
    rows = state.machines.all_with_key(it => it.study, id)
    paging.listing(
      rows.page(wanted.from, wanted.limit, (key, machine) => view_of(key, machine, study))
    )
  })
}

// A machine of another study gets 404, as one that doesn't exist does.
fn machine_in(state: State, study_id: Str, machine_id: Str) -> Machine {
  machine = error.found(state.machines.get(machine_id))
  if machine.study != study_id { fail error.not_found() }
  machine
}

// The row stays, so that analysts can still tell which machine made each run. Its runs lapse in
// later changes (src/outcomes.stet), since this one has to be small enough to save on a full disk.
fn revoke(analyst: Analyst, request: Request, id: Str, machine_id: Str) -> Response {
  database.write(request, analyst, (state, tx) => {
    var machine = machine_in(state, id, machine_id)
    machine.key_hash = none
    is_at_work = state.runs.count_by(it => it.under_way, (id, machine_id)) > 0
    if is_at_work { machine.next_lapses = tx.now }
    state.machines.put(machine_id, machine)
    tx.allow_when_full()
    http.empty(204)
  })
}

fn resume(analyst: Analyst, request: Request, id: Str, machine_id: Str) -> Response {
  database.write(request, analyst, (state, _) => {
    var machine = machine_in(state, id, machine_id)
    machine.crashes_in_a_row = 0
    state.machines.put(machine_id, machine)
    http.json_of(200, view_of(machine_id, machine, state.study(id)))
  })
}
