// The page. Each screen is a view with an address, in one of the files that's imported here.
import calls { CallError }
import router
import site
import ./layout { Layout, Shell }
import ./account_screen
import ./enter_screen
import ./log_screen
import ./logs_screen
import ./observers_screen
import ./overview_screen
import ./people_screen
import ./print_screen
import ./rate_screen
import ./records_screen
import ./reset_screens
import ./review_screen
import ./sheet_screen
import ./sheets_screen
import ./sign_in { SignInForm }
import ../../src/account

const config = site.Config {}

// Sends each person to the screen where their work begins.
view Home() at "/" in Shell {
  live is_leader = await Server.account.is_leader()

  task go_on {
    router.replace(if @is_leader { "/plot" } else { "/field" })
  }
}

// This takes a screen's place if there's no such address, or if a query that the screen awaits is
// refused.
view ErrorPage(error: CallError) at else in Layout {
  <main class="flow narrow lobby">
    // If a session has just ended, the layout is already offering a sign-in.
    if error.kind is :signed_out and not Server.session_ended {
      <SignInForm/>
    } else {
      <h1>
        if error.kind is :forbidden {
          "Only a plot leader can see that."
        } else {
          "{error.message}"
        }
      </h1>
      <a href="/">"Back to the plot"</a>
    }
  </main>
}
