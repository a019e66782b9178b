// The frames that go around the screens.
import avatar { Avatar }
import drafts
import icons { Icon }
import router
import widgets/dialog
import widgets/toasts
import ../../src/account
import ./sign_in { SignInAgain }

// Goes around every screen.
pub view Layout(children: view()) {
  <title>"One Message to the Boat"</title>
  if Server.session_ended { <SignInAgain/> }

  // An invisible screen keeps its typing and its scroll position.
  <div class.signed-out={Server.session_ended}>children()</div>
  <dialog.ConfirmDialog/>
  <toasts.ToastList/>

  // The last title wins, and the screen's may be private.
  if Server.session_ended { <title>"Sign in again"</title> }
}

// Goes around what a visitor can see. It isn't a layout, since the error page is drawn in the
// layouts of whichever screen was refused.
pub view Doorway(children: view()) {
  <div class="doorway"><div class="stack">children()</div></div>
}

// Goes around the screens that need an account.
pub view Shell(children: view()) in Layout {
  live name = await Server.account.my_name()
  live is_coordinator = await Server.account.is_coordinator()

  task live { await Server.follow_changes() }

  <div class="shell">
    <header class="dark">
      <a class="brand" href="/"><Icon name={icons.sailboat}/>"One Message"</a>
      <nav>
        <a href="/" aria-current={current("")}><Icon name={icons.satellite_dish}/>"Desk"</a>
        <a href="/questions" aria-current={current("questions")}>
          <Icon name={icons.messages_square}/>"Questions"
        </a>
        <a href="/log" aria-current={current("log")}><Icon name={icons.book_open}/>"Log"</a>
        if @is_coordinator {
          <a href="/passage" aria-current={current("passage")}>
            <Icon name={icons.compass}/>"Passage"
          </a>
          <a href="/people" aria-current={current("people")}><Icon name={icons.users}/>"People"</a>
        }
      </nav>
      <div class="row">
        <a class="account row" href="/account" aria-label="Your account">
          <Avatar name={@name}/>
          <span class="wide-only">{@name}</span>
        </a>
        <button class="ghost icon" aria-label="Sign out" on.click={sign_out()}>
          <Icon name={icons.log_out}/>
        </button>
      </div>
    </header>
    <main class="flow"><drafts.UnsavedDrafts/> children()</main>
  </div>
}

// An unsaved answer would otherwise stay on a device that someone else may use next.
pub fn sign_out() {
  for draft in copy drafts.all { drafts.discard(draft) }
  Server.sign_out("/")
}

// Nothing is saved at midnight, so following changes wouldn't notice that a new day has begun.
pub view MidnightWatch() {
  task refresh_each_minute {
    loop {
      await sleep(1m)
      Server.refresh()
    }
  }
}

fn current(section: Str) -> Str? {
  if (router.segments().first() else "") == section { "page" } else { none }
}

// An input and its label. If what's typed is refused, Stet puts the reason after the label, inside
// the div.
pub view Field(label: Str, ...input) {<div><label>{label} <input .../></label></div>}
