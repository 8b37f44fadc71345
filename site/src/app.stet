// The page. Each screen is a view with an address. To add one, write it in a file of its own and
// import that file here.
import calls { CallError }
import site
import widgets/relative_time
import ./layout { Layout }
import ./account_screen
import ./cave_screen
import ./home_screen
import ./how_to_play
import ./join_screen
import ./keep_up
import ./people_screen
import ./record_screen
import ./reset_screens
import ./welcome { Welcome }

// By itself, this would leave a hidden tab behind.
claim never uses Server.follow_changes except [keep_up.KeepUp]

// The device's time of day may be wrong, and may change at any moment. Only the words for how long
// ago a game ended go by it.
claim never uses Clock.now except [relative_time.RelativeTime]

// The page's settings.
const config = site.Config {}

// This takes a screen's place if there's no such address, or if a query that the screen awaits is
// refused.
view ErrorPage(error: CallError) at else in Layout {
  // If a session has just ended, the layout is already offering a sign-in.
  if error.kind is :signed_out and not Server.session_ended {
    <Welcome/>
  } else {
    <main class="flow narrow">
      <div class="empty">
        <img src="/cheese.svg" alt="" width="64" height="64"/>
        <h1>{error.message}</h1>
        <a class="button primary" href="/">"Go to your caves"</a>
      </div>
    </main>
  }
}
