// The server's routes.
import server/backend
import server/http
import ./account
import ./account_mail
import ./backlog
import ./bench
import ./bench_log
import ./bench_plan
import ./catalog
import ./chart
import ./checking
import ./common_materials
import ./mixes
import ./people
import ./reset
import ./state { database }
import ./takings

// To keep one user from filling the server, add `calls_per_tenant` (`stet doc OVERLOAD`).
pub fn config() -> http.Config {
  http.Config {
    logged_params: ["id", "number"],  // The log shows these, so they mustn't be secrets.
  }
}

// A file's add_routes serves its queries and mutations.
pub fn add(edit router: backend.Router) {
  account.add_routes(edit router)
  backlog.add_routes(edit router)
  bench.add_routes(edit router)
  bench_log.add_routes(edit router)
  bench_plan.add_routes(edit router)
  catalog.add_routes(edit router)
  chart.add_routes(edit router)
  checking.add_routes(edit router)
  common_materials.add_routes(edit router)
  mixes.add_routes(edit router)
  people.add_routes(edit router)
  reset.add_routes(edit router)
  takings.add_routes(edit router)
  backend.add_sign_out(edit router, database)
  router.background(() => account_mail.send_codes(database))
  router.background(() => account_mail.send_links(database))
}

// Says who sent each request.
pub fn identify(request: backend.Credentials) -> backend.Identity {
  backend.identify(request, database.members())
}
