// The page. Each screen is a view with an address. To add one, write it in a file of its own and
// import that file here.
import calls { CallError }
import site
import ./layout { Doorway, Layout }
import ./account_screen
import ./home_screen
import ./newcomer_form
import ./newcomer_screen
import ./newcomers_screen
import ./night_form
import ./night_screen
import ./nights_screen
import ./report_screen
import ./reset_screens
import ./sign_in { SignInForm }
import ./sky_screen
import ./team_screen

// The page's settings, which an ordinary app leaves as they are.
const config = site.Config {}

// This takes a screen's place if there's no such address, or if a query that the screen awaits is
// refused.
view ErrorPage(error: CallError) at else in Layout {
  // If a session has just ended, the layout is already offering a sign-in.
  if error.kind is :signed_out and not Server.session_ended {
    <Doorway><SignInForm/></Doorway>
  } else if error.code == "waiting" {
    <Doorway>
      <div class="card stack">
        <h2>"Nearly there"</h2>
        <p>"Ask your club's organizer to let you in. This page will open as soon as they do."</p>
        <button on.click={Server.sign_out("/")}>"Sign out"</button>
      </div>
    </Doorway>
  } else {
    <div class="doorway">
      <h1>{error.message}</h1>
      <a href="/">"Go to the first page"</a>
    </div>
  }
}
