// What the screens share.
import avatar { Avatar }
import icons { Icon }
import router
import widgets/dialog
import widgets/menus
import widgets/toasts
import widgets/tooltips
import ../../src/account
import ./new_year { UntilNewYear, note_typing }
import ./sign_in { SignInAgain }

// Goes around every screen, including those for signing in.
pub view Layout(children: view()) {
  <title>"Logs Don't Get Fresher"</title>
  if Server.session_ended { <SignInAgain/> }

  // An invisible screen keeps its typing and its scroll position.
  <div class.signed-out={Server.session_ended}>children()</div>

  // The last title wins, and the screen's may be private.
  if Server.session_ended { <title>"Sign in again"</title> }
}

// Goes around the screens that need an account.
pub view Shell(children: view()) in Layout {
  live name = await Server.account.my_name()
  live is_leader = await Server.account.is_leader()
  live year = await Server.account.this_year()

  task live { await Server.follow_changes() }

  <div class="shell" on.input={note_typing(@year)}>
    <header>
      <a class="brand" href="/"><Icon name={icons.trees}/>"Logs Don't Get Fresher"</a>
      if @is_leader { <LeaderNav/> }
      <div class="row end"><AccountMenu name={@name} is_leader={@is_leader}/></div>
    </header>
    <UntilNewYear year={@year}>children()</UntilNewYear>
  </div>
  <dialog.ConfirmDialog/>
  <toasts.ToastList/>
  <tooltips.Tooltips/>
}

view LeaderNav() {
  <nav aria-label="Main">
    <NavLink section="plot"><Icon name={icons.map}/>"Plot"</NavLink>
    <NavLink section="logs"><Icon name={icons.tags}/>"Logs"</NavLink>
    <NavLink section="review"><Icon name={icons.scan_search}/>"Review"</NavLink>
    <NavLink section="observers"><Icon name={icons.users}/>"Observers"</NavLink>
    <NavLink section="field"><Icon name={icons.clipboard_pen}/>"Field"</NavLink>
  </nav>
}

view NavLink(section: Str, children: view()) {
  <a href="/{section}" aria-current={if router.segments().first() == section { "page" }}>
    children()
  </a>
}

view AccountMenu(name: Str, is_leader: Bool) {
  <menus.Menu class="ghost" aria-label="Menu for {name}">
    view label() {
      <Avatar name={name}/>
      <span class="wide-only">{name}</span>
    }
    if is_leader {
      <menus.MenuLink href="/people">"People"</menus.MenuLink>
      <menus.MenuLink href="/records">"Records"</menus.MenuLink>
    }
    <menus.MenuLink href="/account">"Your account"</menus.MenuLink>
    <menus.MenuItem on.click={Server.sign_out("/")}>"Sign out"</menus.MenuItem>
  </menus.Menu>
}

// Goes around the screens that a visitor can reach.
pub view Lobby(children: view()) in Layout {
  <main class="flow narrow lobby">children()</main>
}

// An input and its label. If what's typed is refused, Stet puts the reason after the label, inside
// the div.
pub view Field(label: Str, ...input) {<div><label>{label} <input .../></label></div>}
