// The page. Each screen is a view with an address. To add one, write it in a file of its own and
// import that file here.
import calls { CallError }
import site
import ./layout { Layout, Porch }
import ./account_screen
import ./ask_screen
import ./ask_study_screen
import ./changes_screens
import ./collection_screen
import ./desk_screen
import ./people_screen
import ./register_screen
import ./request_screen
import ./reset_screens
import ./species_screen
import ./specimen_screen
import ./study_screen
import ./sign_in { SignInForm }

// The page's settings, which an ordinary app leaves as they are.
const config = site.Config {}

// This takes a screen's place if there's no such address, or if a query that the screen awaits is
// refused.
view ErrorPage(error: CallError) at else in Layout {
  // If a session has just ended, the layout is already offering a sign-in.
  if error.kind is :signed_out and not Server.session_ended {
    <Porch><SignInForm/></Porch>
  } else {
    <div class="empty lost">
      <h1>{error.message}</h1>
      <a href="/">"Go to your desk"</a>
    </div>
  }
}
