// The page. Each screen is a view with an address. To add one, write it in a file of its own and
// import that file here.
import calls { CallError }
import site
import ./account_screen
import ./desk_screen
import ./filing_screens
import ./frame { Frame }
import ./layout_screen
import ./log_screen
import ./outlook_screen
import ./paper_screens
import ./people_screen
import ./reset_screens
import ./sign_in { SignInForm }
import ./stories_screen
import ./story_screen

// The page's settings, which an ordinary app leaves as they are.
const config = site.Config {}

// This takes a screen's place if there's no such address, or if a query that the screen awaits is
// refused.
view ErrorPage(error: CallError) at else in Frame {
  <div class="stack doorway refusal">
    // If a session has just ended, the frame is already offering a sign-in.
    if error.kind is :signed_out and not Server.session_ended {
      <SignInForm/>
    } else {
      <h1>{error.message}</h1>
    }
    <a href="/">"Go to the front page"</a>
  </div>
}
