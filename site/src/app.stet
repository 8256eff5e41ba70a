// The page. Each screen is a view with an address. To add one, write it in a file of its own and
// import that file here.
import calls { CallError }
import site
import ./account_screen
import ./frame { Frame }
import ./home_screen
import ./office/block_screen
import ./office/blocks_screen
import ./office/counter_screen
import ./office/fittings_screen
import ./office/flat_screen
import ./office/layout_screen
import ./office/layouts_screen
import ./office/parts_screen
import ./office/people_screen
import ./office/residents_screen
import ./order_screen
import ./reset_screens
import ./resident/offer_screen
import ./resident/orders_screen
import ./welcome { Welcome }
import ./words { say }

// The page's settings, which an ordinary app leaves as they are.
const config = site.Config {}

// This takes a screen's place if there's no such address, or if a query that the screen awaits is
// refused.
view ErrorPage(error: CallError) at else in Frame {
  // If a session has just ended, the layout is already offering a sign-in.
  if error.kind is :signed_out and not Server.session_ended {
    <Welcome/>
  } else {
    <main class="flow narrow">
      <h1>{error.message}</h1>
      <a href="/">{say(:go_home)}</a>
    </main>
  }
}
