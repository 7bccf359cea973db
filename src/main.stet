// A paper store that learns publishers' stamps, groups the copies that differ only in those, and
// serves an unstamped one. NOTES.md lists what must always hold.
import cores
import settings
import system
import server/attachments
import server/auth
import server/config
import server/http
import server/members
import server/rules
import server/saved_state
import server/saved_state_disk
import ./accounts
import ./copies
import ./downloads
import ./marks
import ./papers
import ./privacy
import ./progress
import ./rechecks
import ./reports
import ./roles
import ./stamps { current_method }
import ./state { database }
import ./templates
import ./uploads

// Uploads are only sent by the route that checks them for stamps, and by the one for curators.
claim never uses attachments.send except [downloads.send_original, downloads.send_to_curator]
claim never uses attachments.show

fn add_routes(edit router: http.Router<Text>) {
  accounts.add_routes(edit router)
  uploads.add_routes(edit router)
  papers.add_routes(edit router)
  downloads.add_routes(edit router)
  copies.add_routes(edit router)
  marks.add_routes(edit router)
  templates.add_routes(edit router)
  reports.add_routes(edit router)
  progress.add_routes(edit router)
  rechecks.run_in_background(edit router)
  router.health("/healthz", () => true)
}

fn sign_in(request: http.SignInRequest) -> auth.SignIn<Text> {
  members.identify_caller(request, database.members())
}

// This has to come before any request is served, since another release's findings may call a
// stamped copy clean.
fn outdate_other_methods() {
  if database.state().method == current_method { return }
  database.change(rules.no_caller(), (state, tx) => {
    tx.allow_when_full()
    state.adopt_current_method()
    rechecks.schedule(edit tx)
  })
}

pub fn main() {
  system.private_file_modes()  // so that this machine's other users can't read what it saves
  host = settings.host("HOST") else "127.0.0.1"
  port = settings.port("PORT") else 8080
  http_config = http.Config { max_body: 65_536, logged_params: ["id"], staff_role: roles.curator }

  store_options = saved_state.Options {
    files: attachments.Options { max_bytes_per_owner: 50 << 30 },
  }

  // Check the settings first, since opening the data may upgrade it, and that can't be undone.
  http_config.validate(host)
  with saved_state.Store = saved_state_disk.open(database, store_options),
      reports.Unsaved = reports.Backlog.new() {
    outdate_other_methods()
    members.add_admin_from_env("ADMIN_NAME", "ADMIN_PASSWORD", database, role: roles.admin)
    cores.each(config.core_count(port), _ => {
      http.serve(
        host,
        port,
        http_config,
        sign_in,
        http.coded_errors,
        add_routes,
        store: database.upkeep(),
      )
    })
  }
}
