// The page. Each screen is a view with an address. To add one, write it in a file of its own and
// import that file here.
import calls { CallError }
import drafts
import site
import ./layout { Layout, Lobby }
import ./account_screen
import ./draft_screens
import ./home_screen
import ./leaderboard_screen
import ./lists_screen
import ./people_screen
import ./reset_screens
import ./round_screen
import ./rounds_screen
import ./sign_in { SignInForm }

// A host's unsaved round has its accepted answers, so it isn't left on a device that a player may
// use next.
const config = site.Config { erase_unsent_at_sign_out: true }

// This takes a screen's place if there's no such address, or if a query that the screen awaits is
// refused.
view ErrorPage(error: CallError) at else in Layout {
  // If a session has just ended, the layout is already offering a sign-in.
  if error.kind is :signed_out and not Server.session_ended {
    <Lobby><SignInForm/></Lobby>
  } else {
    <div class="lost">
      <h1>{error.message}</h1>
      <a class="button primary" href="/">"Go to this week's game"</a>
      <drafts.UnsavedDrafts/>
    </div>
  }
}
