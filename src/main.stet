// Shows a hospital group what a switch of suppliers would cost, once its contracts are repriced.
// NOTES.md lists the rules that must always hold, and README.md says what's proved of them.

import cores
import settings
import system
import server/auth
import server/config
import server/http
import server/members
import server/saved_state
import server/saved_state_disk
import ./access { Role }
import ./accounts
import ./catalog_routes
import ./demand_routes
import ./state { database }
import ./trial_routes

fn add_routes(edit router: http.Router<Text>) {
  // Only our own people see our prices, so these are the only routes that are open to strangers.
  claim before http.Router.adds(_, route, _) {
    route.entry is :credential | :staff or route.text is "POST /login" | "GET /healthz"
  }

  accounts.add_routes(edit router)
  router.with(http.Options { max_body: 1 << 20, cpu: 1s }, group => {
    catalog_routes.add_routes(edit group)
    demand_routes.add_routes(edit group)
  })

  // The longest sweep takes about 45 seconds, and shouldn't fail on a slow or busy machine. With a
  // `time_limit`, `cpu` only limits each stretch of work that holds up other requests.
  // The memory is for the longest trial that size_limits allows, which takes nearly 900 MiB.
  for_trials = http.Options { max_body: 1 << 20, time_limit: 5m, cpu: 30s, memory: 1 << 30 }
  router.with(for_trials, group => trial_routes.add_routes(edit group))

  router.health("/healthz", () => true)
}

fn sign_in(request: http.SignInRequest) -> auth.SignIn<Text> {
  members.identify_caller(request, database.members())
}

// The library adds nobody if the name is taken, and warns unless its owner has the rank it's given.
fn add_admin() {
  people = database.members()
  name_holder = settings.text("ADMIN_NAME").map(name => people.by_name(name)) else none
  rank = access.rank_for_admin(name_holder, people.list().items)
  members.add_admin_from_env("ADMIN_NAME", "ADMIN_PASSWORD", database, rank)
}

fn main() {
  system.private_file_modes()  // so that this machine's other users can't read what it saves
  host = settings.host("HOST") else "127.0.0.1"
  port = settings.port("PORT") else 8080
  http_config = http.Config {
    max_body: 65_536,
    staff_role: Role.admin.rank,
    logged_params: ["id"],  // The log shows each write's :id, so it mustn't be a secret.
  }

  // Check the settings first, since opening the data may upgrade it, and that can't be undone.
  http_config.validate(host)
  with saved_state.Store = saved_state_disk.open(database) {
    add_admin()
    cores.each(config.core_count(port), _ => {
      http.serve(
        host,
        port,
        http_config,
        sign_in,
        http.coded_errors,
        add_routes,
        store: database.upkeep(),
      )
    })
  }
}
