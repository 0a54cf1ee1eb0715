// A land registry whose custom parcel fields know what to do when land is split or joined.
// NOTES.md lists what must always hold. `State.rules` in state.stet leads to the rules that are
// checked at every change, and README.md says which are proved and which are only tested.

import cores
import settings
import system
import server/auth
import server/config
import server/http
import server/members
import server/saved_state
import ./access { Role }
import ./accounts
import ./entry_routes
import ./field_routes
import ./operation_routes
import ./parcel_routes
import ./questions
import ./state { database }
import ./title_routes
import ./trace_routes

// A merger rewrites each parcel that it retires, and the 500 largest come to about 110 MB.
const store_options = saved_state.Options { max_change_bytes: 128 << 20 }

fn add_routes(edit router: http.Router<Text>) {
  accounts.add_routes(edit router)
  field_routes.add_routes(edit router)

  // The largest operations, and releases from many parcels, take longer than the usual 250 ms. So
  // may any write to the register, if the store has it finish rewriting a large journal.
  router.with(http.Options { cpu: 10s, max_body: questions.max_request_bytes }, group => {
    parcel_routes.add_routes(edit group)
    title_routes.add_routes(edit group)
    entry_routes.add_routes(edit group)
    operation_routes.add_routes(edit group)
  })

  trace_routes.add_routes(edit router)
  router.health("/healthz", () => true)
}

fn sign_in(request: http.SignInRequest) -> auth.SignIn<Text> {
  members.identify_caller(request, database.members())
}

pub fn main() {
  system.private_file_modes()  // so that this machine's other users can't read what it saves
  host = settings.host("HOST") else "127.0.0.1"
  port = settings.port("PORT") else 8080
  http_config = http.Config {
    logged_params: ["key", "id", "number"],
    staff_role: Role.administrator.rank,
  }

  // Check the settings first, since opening the data may upgrade it, and that can't be undone.
  http_config.validate(host)
  with saved_state.Store = database.open(store_options) {
    accounts.add_administrator()
    cores.each(config.core_count(port), _ => {
      http.serve(
        host,
        port,
        http_config,
        sign_in,
        http.coded_errors,
        add_routes,
        store: database.upkeep(),
      )
    })
  }
}
