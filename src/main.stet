// A service that stores simulation checkpoints, and thins them to a budget. NOTES.md lists the
// rules that must always hold, and README.md says how each one is checked.

import cores
import settings
import system
import server/attachments
import server/auth
import server/config
import server/http
import server/members
import server/saved_state
import ./accounts
import ./checkpoints
import ./groups
import ./history
import ./proposals
import ./runs
import ./state { admin_role, database }
import ./steps
import ./transfers
import ./uploads

// A transfer can last for days, so whichever route sends or takes a file has to keep checking its
// caller.
claim before attachments.send(_) inside http.Stream.abort_unless { true }
claim before attachments.receive(_) inside http.Stream.abort_unless { true }

fn add_routes(edit router: http.Router<Text>) {
  accounts.add_routes(edit router)
  groups.add_routes(edit router)
  runs.add_routes(edit router)
  checkpoints.add_routes(edit router)
  transfers.add_routes(edit router)
  proposals.add_routes(edit router)
  steps.add_routes(edit router)
  router.health("/healthz", () => true)
}

fn sign_in(request: http.SignInRequest) -> auth.SignIn<Text> {
  members.identify_caller(request, database.members())
}

// A thinning is one change, which writes up to about 700 bytes for each file that it discards.
const store_limits = saved_state.Options {
  max_change_bytes: 2_000 * uploads.max_checkpoints_per_run,
}

// An upload's reply takes up to 17 bytes for each file that it displaced, and a retry needs it all.
const max_kept_response = 20 * uploads.max_checkpoints_per_run

fn main() { serve(store_limits) }

fn serve(limits: saved_state.Options) {
  system.private_file_modes()  // so that this machine's other users can't read what it saves
  host = settings.host("HOST") else "127.0.0.1"
  port = settings.port("PORT") else 8080
  http_config = http.Config { max_body: 65_536, max_kept_response, staff_role: admin_role }
  quota = settings.int("GROUP_QUOTA_BYTES", 1, history.max_number) else history.max_number
  files = attachments.Options { max_bytes_per_owner: quota, max_files_per_owner: 10_000_000 }

  // Check the settings first, since opening the data may upgrade it, and that can't be undone.
  http_config.validate(host)
  with saved_state.Store = database.open(saved_state.Options { ..limits, files }) {
    members.add_admin_from_env("ADMIN_NAME", "ADMIN_PASSWORD", database, admin_role)
    cores.each(config.core_count(port), _ => {
      http.serve(
        host,
        port,
        http_config,
        sign_in,
        http.coded_errors,
        add_routes,
        store: database.upkeep(),
      )
    })
  }
}
