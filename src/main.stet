// A service that reserves office suites while honoring existing tenants' rights to them. NOTES.md
// lists what must always hold, and README.md says what makes sure of each rule.

import cores
import settings
import system
import server/auth
import server/config
import server/http
import server/members
import server/saved_state { Database }
import ./access
import ./accounts
import ./leasing/book { Book }
import ./occupancies
import ./offers
import ./options
import ./people
import ./properties
import ./records { Records }
import ./reservations
import ./state { database }
import ./suites

// These claims cover every route, including any that's added later. A Book is changed only by
// someone whom the same write found among the property's people.
claim before Records.change(_, viewer, _, _) inside Database.write {
  any access.colleague(_, _, _) returned admitted { admitted == viewer }
}

// Only a manager records an occupancy or a right, or speaks for a tenant.
claim before Book.record_occupancy inside Database.write { access.manager returned _ }
claim before Book.cut_occupancy inside Database.write { access.manager returned _ }
claim before Book.extend_occupancy inside Database.write { access.manager returned _ }
claim before Book.record_right inside Database.write { access.manager returned _ }
claim before Book.waive inside Database.write { access.manager returned _ }
claim before Book.exercise inside Database.write { access.manager returned _ }
claim before Book.accept inside Database.write { access.manager returned _ }
claim before Book.decline inside Database.write { access.manager returned _ }

// A reservation is narrowed or withdrawn only if it was found among those that the viewer handles.
claim before Book.narrow(_, id, _) inside Database.write { Records.reservation(id: id) returned _ }
claim before Book.withdraw(_, id) inside Database.write { Records.reservation(id: id) returned _ }

fn add_routes(edit router: http.Router<Text>) {
  accounts.add_routes(edit router)
  properties.add_routes(edit router)
  people.add_routes(edit router)
  suites.add_routes(edit router)
  occupancies.add_routes(edit router)
  options.add_routes(edit router)
  reservations.add_routes(edit router)
  offers.add_routes(edit router)
  router.health("/healthz", () => true)
}

fn sign_in(request: http.SignInRequest) -> auth.SignIn<Text> {
  members.identify_caller(request, database.members())
}

// HOSTS lists the names that the server answers to, and DATA is the folder for its data.
fn main() {
  system.private_file_modes()  // so that this machine's other users can't read what it saves
  host = settings.host("HOST") else "127.0.0.1"
  port = settings.port("PORT") else 8080

  // A report can be far larger than its request, and a reply that's kept takes memory for a day.
  http_config = http.Config {
    max_body: 65_536,
    max_kept_response: 65_536,
    logged_params: ["property", "id"],
  }

  // Check the settings first, since opening the data may upgrade it, and that can't be undone.
  http_config.validate(host)
  with saved_state.Store = database.open() {
    cores.each(config.core_count(port), _ => {
      http.serve(
        host,
        port,
        http_config,
        sign_in,
        http.coded_errors,
        add_routes,
        store: database.upkeep(),
      )
    })
  }
}
