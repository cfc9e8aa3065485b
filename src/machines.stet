// The routes by which analysts give outside machines a key to one study, take it away, and resume a
// machine that's paused.
import codec
import error
import json { Json }
import server/auth
import server/http { Created, Reply, Request, Response }
import server/verbs { Verbs }
import ./access { Analyst }
import ./paging { Listing, Wanted }
import ./state { database, Machine, Name, Study }

pub fn add_routes(edit router: http.Router<Text>) {
  router.write("POST /studies/:id/machines", enroll)
  router.read("GET /studies/:id/machines", list)
  router.write("DELETE /studies/:id/machines/:machine_id", revoke)
  router.write("POST /studies/:id/machines/:machine_id/resume", resume)
}

data MachineView is Json {
  id: Text,
  name: Text,
  revoked: Bool,
  crashes_in_a_row: Int,
  paused: Bool,
}

fn view_of(id: Str, machine: Machine, study: Study) -> MachineView {
  MachineView {
    id,
    name: machine.name,
    revoked: machine.key_hash is none,
    crashes_in_a_row: machine.crashes_in_a_row,
    paused: machine.is_paused(study),
  }
}

data NewMachine is Json { name: Name }

fn enroll(analyst: Analyst, request: Request, id: Str, new: NewMachine) -> Response {
  key = auth.new_token()
  database.write(request, analyst, (state, tx) => {
    study = error.found(state.studies.get(id))
    machine_id = tx.new_id()
    machine = Machine { study: id, name: new.name, key_hash: codec.hex(key.hash) }
    state.machines.insert(machine_id, machine)
    Created(view_of(machine_id, machine, study)).respond().with_token("key", key)
  })
}

fn list(_: Analyst, request: Request, id: Str, wanted: Wanted) -> Listing<MachineView> {
  database.read(request, state => {
    study = error.found(state.studies.get(id))
    rows = state.machines.all_with_key(it => it.study, id)
    paging.listing(
      rows.page(wanted.from, wanted.limit, (key, machine) => view_of(key, machine, study))
    )
  })
}

// The row stays, so that analysts can still tell which machine made each run. Its runs lapse in
// later changes (src/outcomes.stet), since this one has to be small enough to save on a full disk.
fn revoke(analyst: Analyst, request: Request, id: Str, machine_id: Str) -> Response {
  database.write(request, analyst, (state, tx) => {
    if state.machines.get(machine_id)?.study != id { fail error.not_found() }
    is_at_work = state.runs.count_by(it => it.under_way, (id, machine_id)) > 0
    _ = state.machines.update(machine_id, machine => {
      machine.key_hash = none
      if is_at_work { machine.next_lapses = tx.now }
    })

    tx.allow_when_full()
    http.empty(204)
  })
}

fn resume(analyst: Analyst, request: Request, id: Str, machine_id: Str) -> Response {
  database.write(request, analyst, (state, _) => {
    if state.machines.get(machine_id)?.study != id { fail error.not_found() }
    _ = state.machines.update(machine_id, machine => { machine.crashes_in_a_row = 0 })
    http.json_of(200, view_of(machine_id, state.machine(machine_id), state.study(id)))
  })
}
