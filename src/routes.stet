// The server's routes.
import server/backend
import server/http
import ./account
import ./account_mail
import ./blocks
import ./cash_box
import ./correction_mail
import ./counter
import ./fittings
import ./flats
import ./homes
import ./layouts
import ./leftovers
import ./order_mail
import ./orders
import ./parts
import ./people
import ./reset
import ./residents
import ./returns
import ./sample
import ./state { database }

// To keep one user from filling the server, add `calls_per_tenant` (`stet doc OVERLOAD`).
pub fn config() -> http.Config {
  http.Config {
    logged_params: ["id"],  // The log shows each mutation's id, so it mustn't be a secret.
  }
}

// A file's add_routes serves its queries and mutations.
pub fn add(edit router: backend.Router) {
  account.add_routes(edit router)
  blocks.add_routes(edit router)
  cash_box.add_routes(edit router)
  counter.add_routes(edit router)
  fittings.add_routes(edit router)
  flats.add_routes(edit router)
  homes.add_routes(edit router)
  layouts.add_routes(edit router)
  leftovers.add_routes(edit router)
  orders.add_routes(edit router)
  parts.add_routes(edit router)
  people.add_routes(edit router)
  reset.add_routes(edit router)
  residents.add_routes(edit router)
  returns.add_routes(edit router)
  sample.add_routes(edit router)
  backend.add_sign_out(edit router, database)
  router.background(() => account_mail.send_codes(database))
  router.background(() => account_mail.send_links(database))
  router.background(() => order_mail.send_queued())
  router.background(() => correction_mail.send_queued())
}

// Says who sent each request.
pub fn identify(request: backend.Credentials) -> backend.Identity {
  backend.identify(request, database.members())
}
