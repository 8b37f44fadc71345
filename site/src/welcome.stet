// What a visitor sees, at any address that needs an account.
import router
import ./how_to_play { ExampleRacks, Rules }
import ./sign_in { SignInForm }

pub view Welcome() {
  if router.segments().first() == "rules" { <title>"How to play"</title> }
  <main class="flow">
    <div class="hero">
      <hgroup>
        <h1><img src="/cheese.svg" alt="" width="56" height="56"/>"The Cheese Cave"</h1>
        <p>"Slide your cheese in, and shove a friend's out to market before it's ready."</p>
      </hgroup>
      <div class="door stack">
        if router.segments().first() == "join" {
          <p class="alert primary">
            "You've been invited to a game. Sign in or create an account to take your seat."
          </p>
        }
        <SignInForm/>
      </div>
      <div aria-hidden="true"><ExampleRacks/></div>
    </div>
    <h2>"How to play"</h2>
    <Rules/>
  </main>
}
