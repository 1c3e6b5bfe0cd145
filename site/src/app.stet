// The page. Each screen is a view with an address. To add one, write it in a file of its own and
// import that file here.
import calls { CallError }
import site
import ./layout { Branded, Layout }
import ./account_screen
import ./agenda_screen
import ./book_screen
import ./call_screen
import ./customer_forms
import ./customer_screen
import ./deal_screen
import ./deals_screen
import ./history_screen
import ./people_screen
import ./reset_screens
import ./settings_screen
import ./sign_in { SignInForm }
import ./thanks_screen

// The page's settings, which an ordinary app leaves as they are.
const config = site.Config {}

// This takes a screen's place if there's no such address, or if a query that the screen awaits is
// refused.
view ErrorPage(error: CallError) at else in Layout {
  // If a session has just ended, the layout is already offering a sign-in.
  if error.kind is :signed_out and not Server.session_ended {
    <Branded>
      <SignInForm/>
      <p class="muted">"New here? Ask your admin for an invitation."</p>
    </Branded>
  } else {
    <div class="empty">
      <h1>{error.message}</h1>
      <a href="/">"Go to your calls"</a>
    </div>
  }
}
