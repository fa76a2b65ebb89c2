// Books an atoll's heavy electrical loads. NOTES.md lists the rules that must always hold.
import cores
import settings
import system
import server/auth
import server/config
import server/http
import server/members
import server/saved_state
import ./access { Role }
import ./accounts
import ./bookings
import ./equipment
import ./fuel_routes
import ./notice_routes
import ./outages
import ./priorities
import ./queries
import ./schedule
import ./state { database }
import ./station_routes

const store_options = saved_state.Options {
  members: members.Options { max_members: accounts.max_accounts },
}

fn add_routes(edit router: http.Router<Text>) {
  accounts.add_routes(edit router)
  equipment.add_routes(edit router)
  notice_routes.add_routes(edit router)
  router.health("/healthz", () => true)

  // These go through the whole plan. Even at the quotas, and on a slow machine, the operator's
  // entries mustn't be cut off.
  router.with(http.Options { cpu: 10s }, group => {
    station_routes.add_routes(edit group)
    outages.add_routes(edit group)
    fuel_routes.add_routes(edit group)
    bookings.add_routes(edit group)
    priorities.add_routes(edit group)
    schedule.add_routes(edit group)
  })
}

fn sign_in(request: http.SignInRequest) -> auth.SignIn<Text> {
  members.identify_caller(request, database.members())
}

fn main() {
  system.private_file_modes()  // so that this machine's other users can't read what it saves
  host = settings.host("HOST") else "127.0.0.1"
  port = settings.port("PORT") else 8080
  operator_name = settings.text("OPERATOR_NAME")
  http_config = http.Config {
    max_body: 65_536,
    logged_params: ["id"],
    staff_role: Role.operator.number,
  }

  // Check the settings first, since opening the data may upgrade it, and that can't be undone.
  http_config.validate(host)
  with saved_state.Store = database.open(store_options) {
    members.add_admin_from_env("OPERATOR_NAME", "OPERATOR_PASSWORD", database, Role.operator.number)
    named = if operator_name is some(name) { database.members().by_name(name) } else { none }
    with settings.Given = settings.give(access.NamedAtStart { id: named?.id }) {
      cores.each(config.core_count(port), _ => {
        http.serve(
          host,
          port,
          http_config,
          sign_in,
          http.coded_errors,
          add_routes,
          store: database.upkeep(),
          order: queries.StrictWrites {},
        )
      })
    }
  }
}
