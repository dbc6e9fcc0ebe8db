// The page. Each screen is a view with an address. To add one, write it in a file of its own and
// import that file here.
import calls { CallError }
import site
import ./account_screen
import ./layout { Layout }
import ./lot_list_screen
import ./lot_screen
import ./needs_screen
import ./people_screen
import ./plan_screen
import ./reset_screens
import ./review_screen
import ./suspicious_screen
import ./table_screen
import ./tree_forms
import ./tree_list_screens
import ./tree_screen
import ./welcome { Welcome }

// The page's settings, which an ordinary app leaves as they are.
const config = site.Config {}

// This takes a screen's place if there's no such address, or if a query that the screen awaits is
// refused.
view ErrorPage(error: CallError) at else in Layout {
  <main class="flow narrow">
    // If a session has just ended, the layout is already offering a sign-in.
    if error.kind is :signed_out and not Server.session_ended {
      <Welcome/>
    } else {
      <h1>{error.message}</h1>
      <a href="/">"Go to the table"</a>
    }
  </main>
}
