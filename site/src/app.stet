// The page. Each screen is a view with an address. To add one, write it in a file of its own and
// import that file here.
import calls { CallError }
import site
import ./layout { Foyer }
import ./account_screen
import ./cast_screen
import ./home_screen
import ./lines_screen
import ./people_screen
import ./readiness_screen
import ./rehearsal_screen
import ./reset_screens
import ./run_screen
import ./scene_screen
import ./script_screen
import ./welcome { Welcome }

// The page's settings, which an ordinary app leaves as they are.
const config = site.Config {}

// This takes a screen's place if there's no such address, or if a query that the screen awaits is
// refused.
view ErrorPage(error: CallError) at else in Foyer {
  // If a session has just ended, the layout is already offering a sign-in.
  if error.kind is :signed_out and not Server.session_ended {
    <Welcome/>
  } else {
    <div class="empty">
      <h2>{error.message}</h2>
      <a href="/">"Go to your plays"</a>
    </div>
  }
}
