// What goes around the screens.
import avatar { Avatar }
import icons { Icon }
import router
import widgets/dialog
import widgets/toasts
import ../../src/account
import ./receipt_toast { ReceiptToast }
import ./sign_in { SignInAgain }

// Goes around every screen, including the sign-in form.
pub view Layout(children: view()) {
  <title>"A Fairer Server for Us"</title>
  if Server.session_ended { <SignInAgain/> }

  // An invisible screen keeps its typing and its scroll position.
  <div class.signed-out={Server.session_ended}>
    children()
    <dialog.ConfirmDialog/>
    <toasts.ToastList/>
    <ReceiptToast/>
  </div>

  // The last title wins, and the screen's may be private.
  if Server.session_ended { <title>"Sign in again"</title> }
}

// Goes around a screen that needs no account.
pub view Plain(children: view()) in Layout { <main class="flow narrow">children()</main> }

// Goes around the screens that need an account.
pub view Shell(children: view()) in Layout {
  live me = await Server.account.me()

  task live { await Server.follow_changes() }

  <div class="shell">
    <header>
      <a class="brand" href="/"><Icon name={icons.scale}/>"Fairer Server"</a>
      <nav aria-label="Main">
        <a href="/" aria-current={current_if("groups")}><Icon name={icons.users}/>"Groups"</a>
        if @me.is_engineer {
          <a href="/desk" aria-current={current_if("desk")}><Icon name={icons.inbox}/>"Desk"</a>
          <a href="/servers" aria-current={current_if("servers")}>
            <Icon name={icons.server}/>"Servers"
          </a>
          <a href="/people" aria-current={current_if("people")}>
            <Icon name={icons.contact}/>"People"
          </a>
        }
      </nav>
      <div class="row">
        <a class="account-link" href="/account" aria-label="Your account">
          <Avatar name={@me.name}/>
          <span class="wide-only">{@me.name}</span>
        </a>
        <button class="ghost" on.click={Server.sign_out("/")}>"Sign out"</button>
      </div>
    </header>
    <main class="flow">children()</main>
  </div>
}

// The `aria-current` of a link to one part of the app.
fn current_if(part: Str) -> Literal? {
  if (router.segments().first() else "groups") == part { "page" } else { none }
}

// An input and its label. If what's typed is refused, Stet puts the reason after the label, inside
// the div.
pub view Field(label: Str, ...input) {<div><label>{label} <input .../></label></div>}

pub view MessageField(label: Str, ...textarea) {
  <div><label>{label} <textarea ...></textarea></label></div>
}
