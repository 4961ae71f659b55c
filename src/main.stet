// A service where a hotel group's record types are narrowed by each chain and country. NOTES.md
// lists the rules that must always hold, and README.md says what checks each.
import cores
import settings
import system
import server/auth
import server/config
import server/http
import server/members
import server/private_rows
import server/saved_state
import ./access
import ./routes/accounts
import ./routes/catalogs
import ./routes/hotels
import ./routes/limits
import ./routes/people
import ./routes/standards
import ./routes/waivers
import ./routes/hotel_standards
import ./routes/records
import ./routes/reports
import ./state { administrator_role, database }

// A saved record can only be opened for someone who oversees its hotel.
claim never uses private_rows.read_as except [access.overseer_for]

fn add_routes(edit router: http.Router<Text>) {
  accounts.add_routes(edit router)
  catalogs.add_routes(edit router)
  hotels.add_routes(edit router)
  people.add_routes(edit router)
  standards.add_routes(edit router)
  waivers.add_routes(edit router)
  hotel_standards.add_routes(edit router)
  records.add_routes(edit router)
  reports.add_routes(edit router)
  router.health("/healthz", () => true)
}

fn sign_in(request: http.SignInRequest) -> auth.SignIn<Text> {
  members.identify_caller(request, database.members())
}

pub fn main() {
  system.private_file_modes()  // so that this machine's other users can't read what it saves
  host = settings.host("HOST") else "127.0.0.1"
  port = settings.port("PORT") else 8080
  http_config = http.Config {
    max_body: 65_536,
    staff_role: administrator_role,
    logged_params: ["id", "post", "hotel_id", "source", "record_type", "name", "rule_id"],
  }

  // Check the settings first, since opening the data may upgrade it, and that can't be undone.
  http_config.validate(host)
  with saved_state.Store = database.open(limits.storage) {
    members.add_admin_from_env("ADMIN_NAME", "ADMIN_PASSWORD", database)
    cores.each(config.core_count(port), _ => {
      http.serve(
        host,
        port,
        http_config,
        sign_in,
        http.coded_errors,
        add_routes,
        store: database.upkeep(),
      )
    })
  }
}
