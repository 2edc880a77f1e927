// The page. Each screen is a view with an address, in one of the files that are imported here.
import calls { CallError }
import site
import ./layout { Centered, Layout }
import ./account_screen
import ./arrival_screen
import ./board_screen
import ./container_screen
import ./history_screen
import ./inspect_screen
import ./lift_screen
import ./order_screen
import ./orders_screen
import ./people_screen
import ./reset_screens
import ./setup_screen
import ./sign_in { SignInForm }
import ./stock_screen
import ./trucks_screen
import ./yard_screen

// The page's settings, which an ordinary app leaves as they are.
const config = site.Config {}

// This takes a screen's place if there's no such address, or if a query that the screen awaits is
// refused.
view ErrorPage(error: CallError) at else in Layout {
  <Centered>
    // If a session has just ended, the layout is already offering a sign-in.
    if error.kind is :signed_out and not Server.session_ended {
      <SignInForm/>
    } else {
      <h1>{error.message}</h1>
      <a href="/">"Go to the board"</a>
    }
  </Centered>
}
