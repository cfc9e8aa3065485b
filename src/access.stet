// Who is calling, and what they may reach.
import codec
import error
import server/auth
import server/config
import server/http
import ./state { database, Run, State }

pub const analyst_role = 1

// Analysts work for the unit, and may see and manage every study.
pub type Analyst = http.Staff<Text>

// A machine's key works only on routes with these options, and an analyst's token doesn't.
pub const for_machines = http.Options { caller_kinds: ["machine"] }

pub fn sign_in(analysts: config.Tokens, request: http.SignInRequest) -> auth.SignIn<Text> {
  if auth.verify_token(request.bearer(), analysts) is some(proof) {
    return auth.by_proof(proof, analyst_role)
  }

  auth.restrict_to_routes_of_kind("machine", auth.by_hash(request.bearer(), hash => {
    (id, _) =
      database.state().machines.find(it => it.key_hash, codec.hex(hash)) else return :unknown
    :found(id, 0)
  }))
}

// The only study that a machine may work on.
pub fn study_of_machine(state: State, machine_id: Str) -> Text {
  machine = state.machines.get(machine_id) else panic("a machine that has signed in is stored")
  machine.study
}

// Another machine's run gets 404, as if it didn't exist.
pub fn own_run(state: State, machine: Str, run_id: Str) -> Run {
  claim if succeeds { result.machine == machine }
  claim if state.runs.row(run_id)?.machine != machine {
    fails refusal and identical(refusal, error.not_found())
  }

  run = error.found(state.runs.get(run_id))
  if run.machine != machine { fail error.not_found() }
  run
}
