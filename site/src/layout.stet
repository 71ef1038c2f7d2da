// The frames that go around the screens.
import avatar { Avatar }
import icons { Icon }
import router
import widgets/dialog
import widgets/toasts
import ../../src/account
import ./clock
import ./sign_in { SignInAgain }

// Goes around every screen, including those that visitors see.
pub view Layout(children: view()) {
  <title>"A Boat Before the Battery"</title>
  if Server.session_ended { <SignInAgain/> }

  // An invisible screen keeps its typing and its scroll position.
  <div class.signed-out={Server.session_ended}>
    children()
    <dialog.ConfirmDialog/>
    <toasts.ToastList/>
  </div>

  // The last title wins, and the screen's may be private.
  if Server.session_ended { <title>"Sign in again"</title> }
}

// Goes around the screens that need an account.
pub view Shell(children: view()) in Layout {
  live me = await Server.account.me()
  live section = router.segments().first() else "recoveries"

  // Shows what the rest of the team does, as they do it.
  task live { await Server.follow_changes() }
  task keep_time { await clock.follow_server() }

  <div class="shell">
    <header>
      <a class="brand" href="/"><Icon name={icons.ship}/>"A Boat Before the Battery"</a>
      <nav>
        <a href="/" aria-current={if @section == "recoveries" { "page" }}>
          <Icon name={icons.life_buoy}/>
          "Recoveries"
        </a>
        if @me.may_work_sheet {
          <a href="/skippers" aria-current={if @section == "skippers" { "page" }}>
            <Icon name={icons.anchor}/>
            "Skippers"
          </a>
        }
        if @me.may_decide {
          <a href="/people" aria-current={if @section == "people" { "page" }}>
            <Icon name={icons.users}/>
            "Team"
          </a>
        }
      </nav>
      <div class="row">
        <a class="me" href="/account" aria-label="Your account">
          <Avatar name={@me.name}/>
          <span class="wide-only">{@me.name} <small>" {@me.role.name}"</small></span>
        </a>
        // This waits for unfinished saves itself, and holds even if the tab is closed meanwhile.
        <button
          class="ghost icon"
          aria-label="Sign out"
          title="Sign out"
          on.click={Server.sign_out("/")}
        >
          <Icon name={icons.log_out}/>
        </button>
      </div>
    </header>
    children()
  </div>
}

// Goes around what a visitor sees.
pub view Doorway(children: view()) {
  <main class="doorway">
    <div class="pitch">
      <Icon name={icons.ship}/>
      <h1>"A Boat Before the Battery"</h1>
      <p>
        "The glider team's call sheet. It knows who to ring next, and when it's too late to ask."
      </p>
    </div>
    <div class="stack">children()</div>
  </main>
}

// An input and its label. If what's typed is refused, Stet puts the reason after the label, inside
// the div.
pub view Field(label: Str, ...input) {<div><label>{label} <input .../></label></div>}
