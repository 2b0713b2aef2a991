// Expands short bicycle and vehicle counts into yearly averages. model/ has what's stored, method/
// has the statistics, and routes/ has the HTTP API. NOTES.md lists the rules that must hold.

import cores
import settings
import system
import server/auth
import server/config
import server/http
import server/members
import server/saved_state
import ./routes/accounts
import ./routes/common/limits
import ./routes/common/query_names
import ./routes/counts
import ./routes/estimates
import ./routes/factors
import ./routes/marks
import ./routes/sites
import ./routes/sources
import ./routes/years
import ./state { database }

// No route writes to the store, or answers with a success, until it has checked its query's names.
claim before http.route_answers(_, _, answer) inside http.run_route {
  answer is :refused(_) or query_names.check returned _
}

claim before saved_state.Database.write inside http.run_route { query_names.check returned _ }

fn add_routes(edit router: http.Router<Text>) {
  accounts.add_routes(edit router)
  sites.add_routes(edit router)
  sources.add_routes(edit router)
  counts.add_routes(edit router)
  marks.add_routes(edit router)
  years.add_routes(edit router)
  estimates.add_routes(edit router)
  factors.add_routes(edit router)
  router.health("/healthz", () => true)
}

fn sign_in(request: http.SignInRequest) -> auth.SignIn<Text> {
  members.identify_caller(request, database.members())
}

fn main() {
  system.private_file_modes()  // so that this machine's other users can't read what it saves
  host = settings.host("HOST") else "127.0.0.1"
  port = settings.port("PORT") else 8080
  http_config = http.Config {
    max_body: limits.max_hourly_body,
    staff_role: accounts.admin_role,
    logged_params: ["id", "site_id"],
  }

  // Check the settings first, since opening the data may upgrade it, and that can't be undone.
  http_config.validate(host)
  with saved_state.Store = database.open() {
    members.add_admin_from_env("ADMIN_NAME", "ADMIN_PASSWORD", database)
    cores.each(config.core_count(port), _ => {
      http.serve(
        host,
        port,
        http_config,
        sign_in,
        http.coded_errors,
        add_routes,
        store: database.upkeep(),
      )
    })
  }
}
