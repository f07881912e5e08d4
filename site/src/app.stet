// The page. Each screen is a view with an address, in one of the files that's imported here.
import calls { CallError }
import drafts
import ./layout { Entrance, Layout }
import ./account_screen
import ./method_screen
import ./morning_screen
import ./mornings_screen
import ./people_screen
import ./reset_screens
import ./sign_in { SignInForm }
import ./sketch { Sketch }
import ./survey_screen
import ./surveys_screen

// This takes a screen's place if there's no such address, or if a query that the screen awaits is
// refused.
view ErrorPage(error: CallError) at else in Layout {
  <Entrance>
    // If a session has just ended, the layout is already offering a sign-in.
    if error.kind is :signed_out and not Server.session_ended {
      <p class="muted tagline">"Find lemur groups that are easier to hear than to see."</p>
      <Sketch/>
      <SignInForm/>
    } else {
      <h1>{error.message}</h1>
      <drafts.UnsavedDrafts/>
      <a href="/">"Go to the mornings"</a>
    }
  </Entrance>
}
