// A file store that freezes a runaway client, and reverses its damage. NOTES.md lists the rules
// that must always hold, and README.md says what checks each of them.
import cores
import keys { Keys }
import settings
import system
import server/config
import server/http
import server/saved_state
import server/slots
import ./expiry
import ./files
import ./history
import ./incidents
import ./later_work
import ./memory
import ./privacy
import ./reversal
import ./state { admin_role, database, store_options }
import ./tokens
import ./uploads
import ./watch

fn add_routes(edit router: http.Router<Text>) {
  // Every route is the administrator's, but for these. A new one also needs a case in privacy.stet.
  claim before http.Router.adds(_, route, _) {
    route.entry is :staff
      or route.text is "GET /files" | "GET /files/*" | "PUT /files/*" | "DELETE /files/*"
        | "POST /renames" | "GET /healthz"
  }

  // No route lets a member or a copy use the memory that's kept for restores.
  claim before history.change_file(_, _, _, _) { memory.check_room returned _ }
  claim before history.add_copy(_, _, _, _, _) { memory.check_room returned _ }

  tokens.add_routes(edit router)
  files.add_routes(edit router)
  uploads.add_routes(edit router)
  history.add_routes(edit router)
  incidents.add_routes(edit router)
  watch.add_routes(edit router)
  reversal.add_routes(edit router)
  expiry.add_job(edit router)
  uploads.add_job(edit router)
  router.health("/healthz", () => true)
}

fn read_admin_key() -> keys.Key {
  key = Keys.get("ADMIN_TOKEN") else fail settings.invalid("ADMIN_TOKEN", "is required")
  if not keys.has_min_size(key, 16) {
    fail settings.invalid("ADMIN_TOKEN", "needs at least 16 bytes")
  }

  key
}

fn main() {
  system.private_file_modes()  // so that this machine's other users can't read what it saves
  host = settings.host("HOST") else "127.0.0.1"
  port = settings.port("PORT") else 8080
  admin_key = read_admin_key()
  http_config = http.Config { max_body: 65_536, staff_role: admin_role, logged_params: ["id"] }

  // Check the settings first, since opening the data may upgrade it, and that can't be undone.
  http_config.validate(host)
  with saved_state.Store = database.open(store_options), slots.Slots = slots.SlotTable.new() {
    cores.each(config.core_count(port), _ => {
      http.serve(
        host,
        port,
        http_config,
        request => tokens.sign_in(admin_key, request),
        http.coded_errors,
        add_routes,
        store: database.upkeep(),
      )
    })
  }
}
