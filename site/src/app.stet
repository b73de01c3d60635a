// The page. Each screen is a view with an address, in one of the files that's imported here.
import calls { CallError }
import site
import ./layout { Doorway, Layout }
import ./account_screen
import ./directory_screen
import ./finder_screen
import ./flags_screen
import ./people_screen
import ./questions_screen
import ./reset_screens
import ./service_editor
import ./service_screen
import ./sign_in { SignInForm }

const config = site.Config {
  stylesheets: ["style.css", "finder.css"],
  erase_unsent_at_sign_out: true,  // A front desk's computer is shared by everyone on the shift.
  render: :in_browser,             // What's open depends on the device's clock and time zone.
}

// This takes a screen's place if there's no such address, or if a query that the screen awaits is
// refused.
view ErrorPage(error: CallError) at else in Layout {
  <Doorway>
    // If a session has just ended, the layout is already offering a sign-in.
    if error.kind is :signed_out and not Server.session_ended {
      <SignInForm/>
    } else {
      <h1>{error.message}</h1>
      <a href="/">"Go to the first screen"</a>
    }
  </Doorway>
}
