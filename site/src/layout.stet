// What the screens share.
import avatar { Avatar }
import icons { Icon }
import router
import widgets/dialog
import widgets/toasts
import ../../src/account
import ./sign_in { SignInAgain }

// Goes around every screen.
pub view Layout(children: view()) {
  <title>"Predict Your Own Marathon"</title>
  if Server.session_ended { <SignInAgain/> }

  // An invisible screen keeps its typing and its scroll position.
  <div class.signed-out={Server.session_ended}>children()</div>

  // The last title wins, and the screen's may be private.
  if Server.session_ended { <title>"Sign in again"</title> }
}

// Goes around the screens that need no account.
pub view Plain(children: view()) in Layout { <main class="flow narrow">children()</main> }

// Goes around the screens that need one.
pub view Shell(children: view()) in Layout {
  live name = await Server.account.my_name()
  live is_staff = await Server.account.is_staff()
  live area = router.segments().first() else "races"

  task live { await Server.follow_changes() }

  <div class="shell">
    <header>
      <a class="brand" href="/"><Icon name={icons.timer_off}/>"Predict Your Own Marathon"</a>
      <nav>
        <a href="/" aria-current={if @area == "races" { "page" }}>
          <Icon name={icons.flag}/>
          "Races"
        </a>
        if @is_staff {
          <a href="/people" aria-current={if @area == "people" { "page" }}>
            <Icon name={icons.users}/>
            "People"
          </a>
        }
        <a href="/account" aria-current={if @area == "account" { "page" }}>
          <Icon name={icons.circle_user}/>
          "Account"
        </a>
      </nav>
      <div class="row">
        <span class="row wide-only"><Avatar name={@name}/>{@name}</span>
        <button class="ghost small" on.click={Server.sign_out("/")}>"Sign out"</button>
      </div>
    </header>
    <main class="flow">children()</main>
  </div>
  <dialog.ConfirmDialog/>
  <toasts.ToastList/>
}

// An input and its label. If what's typed is refused, Stet puts the reason after the label, inside
// the div.
pub view Field(label: Str, ...input) {<div><label>{label} <input .../></label></div>}
