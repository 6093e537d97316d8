// The page. Each screen is a view with an address. To add one, write it in a file of its own and
// import that file here.
import calls { CallError }
import site
import ./layout { Doorstep, Layout }
import ./account_screen
import ./deal_screen
import ./flock_screen
import ./history_screens
import ./household_screens
import ./money_screen
import ./people_screen
import ./reset_screens
import ./roster_screen
import ./sign_in { SignInForm }

// If the server drew a screen, it would look ready before its script had come, and lose a press.
const config = site.Config { render: :in_browser }

// This takes a screen's place if there's no such address, or if a query that the screen awaits is
// refused.
view ErrorPage(error: CallError) at else in Layout {
  // If a session has just ended, the layout is already offering a sign-in.
  if error.kind is :signed_out and not Server.session_ended {
    <Doorstep><SignInForm/></Doorstep>
  } else {
    <div class="stack trouble">
      <h1>{error.message}</h1>
      <a href="/">"Back to the round"</a>
    </div>
  }
}
