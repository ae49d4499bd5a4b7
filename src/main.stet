// Counts load cycles in bridge cables, and totals their wear by stage of work. README.md describes
// the API, and NOTES.md has the rules that must always hold.

import cores
import settings
import system
import server/auth
import server/config
import server/http
import server/members
import server/private_rows
import server/saved_state
import server/saved_state_disk
import ./access
import ./accounts
import ./admins
import ./bridges
import ./cables
import ./changes
import ./exclusions
import ./gauges
import ./readings
import ./reports
import ./stages
import ./state { admin_role, database }
import ./upgrade
import ./withdrawals

// A bridge's rows can only be read through access.stet, whose claims say for whom. The rules
// on the stored data look inside them too, but only to say yes or no.
claim never uses private_rows.read_as except [
  access.viewer_for,
  access.engineer_for,
  access.gauged_cable,
  access.cable_to_upgrade,
  state.keeps_max_gap,
  state.accounts_for_table,
  state.accounts_for_stages,
  state.is_record_of,
  state.ends_before,
]

fn add_routes(edit router: http.Router<Text>) {
  claim never uses access.cable_to_upgrade
  claim never uses members.set_role

  accounts.add_routes(edit router)
  bridges.add_routes(edit router)
  cables.add_routes(edit router)
  stages.add_routes(edit router)
  changes.add_routes(edit router)
  gauges.add_routes(edit router)
  withdrawals.add_routes(edit router)
  exclusions.add_routes(edit router)
  readings.add_routes(edit router)
  reports.add_routes(edit router)
  router.health("/healthz", () => true)
}

fn sign_in(request: http.SignInRequest) -> auth.SignIn<Text> {
  members.identify_caller(request, database.members())
}

pub fn main() {
  system.private_file_modes()  // so that this machine's other users can't read what it saves
  host = settings.host("HOST") else "127.0.0.1"
  port = settings.port("PORT") else 8080
  retiring = settings.text("RETIRE_ADMIN")
  http_config = http.Config {
    max_body: 65_536,
    staff_role: admin_role,
    logged_params: ["bridge", "cable", "stage", "number"],
  }

  // Check the settings first, since opening the data may upgrade it, and that can't be undone.
  http_config.validate(host)
  with saved_state.Store = saved_state_disk.open(database) {
    members.add_admin_from_env("ADMIN_NAME", "ADMIN_PASSWORD", database, role: admin_role)
    if retiring is some(name) { admins.retire(name) }
    upgrade.add_missing_outlines()
    cores.each(config.core_count(port), _ => {
      http.serve(
        host,
        port,
        http_config,
        sign_in,
        http.coded_errors,
        add_routes,
        store: database.upkeep(),
      )
    })
  }
}
