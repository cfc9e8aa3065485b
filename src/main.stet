// A coordinator that gives many candidate settings a short run, and promotes the leaders to longer
// ones. NOTES.md lists what must never happen, and state_rules.stet enforces it.

import cores
import settings
import system
import server/config
import server/http
import server/saved_state
import server/saved_state_disk
import ./access
import ./candidates
import ./machines
import ./outcomes
import ./recovery
import ./run_log
import ./standings
import ./state { database }
import ./studies
import ./work

fn add_routes(edit router: http.Router<Text>) {
  studies.add_routes(edit router)
  candidates.add_routes(edit router)
  machines.add_routes(edit router)
  standings.add_routes(edit router)
  run_log.add_routes(edit router)
  work.add_routes(edit router)
  outcomes.add_jobs(edit router)
  router.health("/healthz", () => true)
}

pub fn main() {
  system.private_file_modes()  // so that this machine's other users can't read what it saves
  host = settings.host("HOST") else "127.0.0.1"
  port = settings.port("PORT") else 8080
  analysts = config.tokens_from_env("ANALYST_TOKENS")
  http_config = http.Config {
    max_body: 65_536,
    staff_role: access.analyst_role,
    logged_params: ["id", "machine_id"],
  }

  // Check the settings first, since opening the data may upgrade it, and that can't be undone.
  http_config.validate(host)
  with saved_state.Store = saved_state_disk.open(database) {
    recovery.renew_leases()
    cores.each(config.core_count(port), _ => {
      http.serve(
        host,
        port,
        http_config,
        request => access.sign_in(analysts, request),
        http.coded_errors,
        add_routes,
        store: database.upkeep(),
      )
    })
  }
}
