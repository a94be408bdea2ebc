// The page. Each screen is a view with an address, in one of the files that's imported here.
import calls { CallError }
import site
import ../../src/account
import ./layout { Brand, Layout }
import ./account_screen
import ./calendar_screen
import ./home_screen
import ./offer_screen
import ./people_screen
import ./reset_screens
import ./shortlist_screen
import ./sign_in { SignInForm }

const config = site.Config {}

// This takes a screen's place if there's no such address, or if a query that the screen awaits is
// refused.
view ErrorPage(error: CallError) at else in Layout {
  // If a session has just ended, the layout is already offering a sign-in.
  if error.kind is :signed_out and not Server.session_ended {
    <Welcome/>
  } else {
    <main class="flow narrow">
      <Brand/>
      <h1>{error.message}</h1>
      <a href="/">"Go to your shortlists"</a>
    </main>
  }
}

view Welcome() {
  live is_set_up = Server.account.is_set_up()

  <main class="welcome">
    <div class="stack">
      <Brand/>
      <p class="pitch">"How long can your first choice think it over?"</p>
      <p class="muted">
        "Rank your finalists, record when each must hear back, and see who a reply date would cost you before the offer goes out."
      </p>
      if @is_set_up == false {
        <p class="alert warning">
          "Nobody has an account yet. Restart the server with ADMIN_EMAIL and ADMIN_PASSWORD set, and sign in with those."
        </p>
      } else {
        <p class="muted">"If you don't have an account, ask a recruiter to invite you."</p>
      }
    </div>
    <SignInForm/>
  </main>
}
