// The page. Each screen is a view with an address. To add one, write it in a file of its own and
// import that file here.
import calls { CallError }
import site
import ./layout { Lobby, Welcome }
import ./account_screen
import ./away_screen
import ./hours_screen
import ./job_form_screens
import ./job_screen
import ./jobs_screen
import ./people_screen
import ./plan_screen
import ./queue_screen
import ./reset_screens
import ./rooms_screen
import ./session_screen
import ./sign_in { SignInForm }

// The page's settings, which an ordinary app leaves as they are.
const config = site.Config {}

// This takes a screen's place if there's no such address, or if a query that the screen awaits is
// refused. It then stays in that screen's layouts, so the sign-in form has to bring its own frame.
view ErrorPage(error: CallError) at else in Lobby {
  // If a session has just ended, the layout is already offering a sign-in.
  if error.kind is :signed_out and not Server.session_ended {
    <Welcome><SignInForm/></Welcome>
  } else {
    <h1>{error.message}</h1>
    <a href="/">"Go to the plan"</a>
  }
}
