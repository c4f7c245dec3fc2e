// The frames around the screens.
import avatar { Avatar }
import icons { Icon }
import router
import widgets/dialog
import widgets/toasts
import widgets/tooltips
import ../../src/account
import ./sign_in { SignInAgain }

// Goes around every screen.
pub view Layout(children: view()) {
  <title>"Get My Folder Back"</title>
  if Server.session_ended { <SignInAgain/> }

  // An invisible screen keeps its typing and its scroll position.
  <div class.signed-out={Server.session_ended}>children()</div>
  <dialog.ConfirmDialog/>
  <toasts.ToastList/>
  <tooltips.Tooltips/>

  // The last title wins, and the screen's may be private.
  if Server.session_ended { <title>"Sign in again"</title> }
}

// Goes around what a visitor may see. It isn't a layout, since the sign-in form is drawn in place
// of a screen that's in `Shell`.
pub view Lobby(children: view()) {
  <div class="lobby">
    <aside>
      <Icon name={icons.folder_clock}/>
      <p class="name">"Get My Folder Back"</p>
      <p>
        "Lost a folder? Tell the research computing desk where it was and when it was last right. We'll find the backups that could hold a good copy, before they're erased."
      </p>
    </aside>
    <main class="stack">children()</main>
  </div>
}

// Goes around the screens that need an account.
pub view Shell(children: view()) in Layout {
  live me = await Server.account.me()

  task live { await Server.follow_changes() }

  <div class="shell side">
    <header>
      <a class="brand" href="/"><Icon name={icons.folder_clock}/>"Get My Folder Back"</a>
      <nav>
        if @me.role is not :researcher {
          <NavLink to="/queue"><Icon name={icons.hourglass}/>"Queue"</NavLink>
          <NavLink to="/ended"><Icon name={icons.archive}/>"Ended"</NavLink>
          <NavLink to="/backups"><Icon name={icons.cassette_tape}/>"Backups"</NavLink>
          <NavLink to="/areas"><Icon name={icons.hard_drive}/>"Areas"</NavLink>
          <NavLink to="/people"><Icon name={icons.users}/>"People"</NavLink>
        }
        <NavLink to="/requests"><Icon name={icons.folder}/>"My requests"</NavLink>
      </nav>
      <div class="row me">
        <a href="/account" aria-label="Your account">
          <Avatar name={@me.name}/>
          <span class="wide-only">{@me.name} <small>{@me.role.name}</small></span>
        </a>
        <button class="ghost icon" data-tip="Sign out" on.click={Server.sign_out("/")}>
          <Icon name={icons.log_out}/>
          <span class="sr-only">"Sign out"</span>
        </button>
      </div>
    </header>
    <main class="flow">children()</main>
  </div>
}

view NavLink(to: Href, children: view()) {
  <a href={to} aria-current={if "/{router.segments().join("/")}" == "{to}" { "page" }}>
    children()
  </a>
}

// An input and its label. If what's typed is refused, Stet puts the reason after the label, inside
// the div.
pub view Field(label: Str, hint: Str = "", ...input) {
  <div class="field">
    <label>{label} <input .../></label>
    if not hint.is_empty() { <small>{hint}</small> }
  </div>
}

// What a list shows while it has no rows.
pub view Empty(title: Str, children: view()) {
  <div class="empty"><h3>{title}</h3><p>children()</p></div>
}
