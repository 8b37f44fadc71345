// What the screens share.
import avatar { Avatar }
import icons { Icon }
import router
import widgets/dialog
import widgets/toasts
import widgets/tooltips
import ../../src/account
import ../../src/caves
import ./keep_up { WatchCaves }
import ./needed { CavesLabel, Title }
import ./sign_in { SignInAgain }

// Goes around every screen.
pub view Layout(children: view()) {
  <title>"The Cheese Cave"</title>
  if Server.session_ended { <SignInAgain/> }

  // An invisible screen keeps its typing and its scroll position.
  <div class.signed-out={Server.session_ended}>children()</div>

  // The last title wins, and the screen's may be private.
  if Server.session_ended { <title>"Sign in again"</title> }
}

// Goes around the screens that a visitor can see.
pub view Doorway(children: view()) in Layout { <main class="flow narrow">children()</main> }

// Goes around the screens that need an account.
pub view Shell(children: view()) in Layout {
  live name = await Server.account.my_name()
  live mine = await Server.caves.mine()
  live section = router.segments().first() else ""

  <WatchCaves mine={@mine}/>
  <Title name="The Cheese Cave"/>
  <div class="shell">
    <header>
      <Brand/>
      <nav>
        <a href="/" aria-current={if @section == "" { "page" }}>
          <CavesLabel mine={@mine}/>
        </a>
        <a href="/record" aria-current={if @section == "record" { "page" }}>
          <Icon name={icons.trophy}/>"Record"
        </a>
        <a href="/rules" aria-current={if @section == "rules" { "page" }}>
          <Icon name={icons.book_open}/>"How to play"
        </a>
      </nav>
      <div class="row">
        <a class="account" href="/account" aria-label="Your account">
          <Avatar name={@name}/>
          <span class="wide-only">{@name}</span>
        </a>
        <button
          class="ghost icon"
          aria-label="Sign out"
          data-tip="Sign out"
          on.click={Server.sign_out("/")}
        >
          <Icon name={icons.log_out}/>
        </button>
      </div>
    </header>
    <main class="flow">children()</main>
  </div>
  <dialog.ConfirmDialog/>
  <toasts.ToastList/>
  <tooltips.Tooltips/>
}

view Brand() {
  <a class="brand" href="/">
    <img src="/cheese.svg" alt="" width="28" height="28"/>"The Cheese Cave"
  </a>
}

// An input and its label. If what's typed is refused, Stet puts the reason after the label, inside
// the div.
pub view Field(label: Str, ...input) {<div><label>{label} <input .../></label></div>}
