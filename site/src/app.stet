// The browser's half of the app. Each page is a view with an address, in a file that's imported
// here.
import calls { CallError }
import site
import ./layout { Doorstep, Layout }
import ./account_page
import ./board_page
import ./darkroom_page
import ./job_form
import ./job_page
import ./jobs_page
import ./people_page
import ./reset_pages
import ./screen_page
import ./screens_page
import ./sign_in { SignInForm }

// The page's settings, which an ordinary app leaves as they are.
const config = site.Config {}

// This takes a page's place if there's no such address, or if a query that the page awaits is
// refused.
view ErrorPage(error: CallError) at else in Layout {
  <Doorstep>
    // If a session has just ended, the layout is already offering a sign-in.
    if error.kind is :signed_out and not Server.session_ended {
      <SignInForm/>
    } else {
      <h1>{error.message}</h1>
      <a href="/">"Go to the board"</a>
    }
  </Doorstep>
}
