// The page. Each screen is a view with an address. To add one, write it in a file of its own and
// import that file here.
import calls { CallError }
import site
import ../../src/answers
import ./layout { Layout }
import ./account_screen
import ./board_screen
import ./edit_screen
import ./entry_screen
import ./home_screen
import ./job_screen
import ./jobs_screen
import ./new_entry_screen
import ./people_screen
import ./performer_screen
import ./propose_screen
import ./reading
import ./reset_screens
import ./schedule_screen
import ./sign_in { SignInForm }

// Any button that accepts or declines one job sends it as the performer last read it.
claim before Server.answers.accept(seen) {
  any reading.answering.as_read(_) returned card {
    (seen.value.offer, seen.value.steps) == (card.offer, card.steps)
  }
}

claim before Server.answers.decline(seen, _, _) {
  any reading.answering.as_read(_) returned card {
    (seen.value.offer, seen.value.steps) == (card.offer, card.steps)
  }
}

// The page's settings, which an ordinary app leaves as they are.
const config = site.Config {}

// This takes a screen's place if there's no such address, or if a query that the screen awaits is
// refused.
view ErrorPage(error: CallError) at else in Layout {
  <main class="flow narrow">
    // If a session has just ended, the layout is already offering a sign-in.
    if error.kind is :signed_out and not Server.session_ended {
      <SignInForm/>
    } else {
      <h1>{error.message}</h1>
      <p><a href="/">"Go to your first screen"</a></p>
    }
  </main>
}
