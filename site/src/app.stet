// The page. Each screen is a view with an address. To add one, write it in a file of its own and
// import that file here.
import calls { CallError }
import router
import site
import ../../src/account
import ./layout { DoorFrame, Layout, Shell }
import ./account_screen
import ./ask_screen
import ./grid_screen
import ./inbox_screen
import ./people_screen
import ./question_screen
import ./reset_screens
import ./review_screens
import ./sent_alone_screens
import ./sign_in { SignInForm }
import ./team_screens
import ./ticket_screen
import ./topics_screen

// The page's settings, which an ordinary app leaves as they are.
const config = site.Config {}

view Home() at "/" in Shell {
  live me = await Server.account.me()

  task go_on {
    if @me.is_agent { router.replace("/inbox") } else { router.replace("/questions") }
  }

  <main></main>
}

// This takes a screen's place if there's no such address, or if a query that the screen awaits is
// refused.
view ErrorPage(error: CallError) at else in Layout {
  <DoorFrame>
    // If a session has just ended, the layout is already offering a sign-in.
    if error.kind is :signed_out and not Server.session_ended {
      <SignInForm/>
    } else {
      <h1>{error.message}</h1>
      <a href="/">"Back to the help desk"</a>
    }
  </DoorFrame>
}
