// The frames that go around the screens.
import avatar { Avatar }
import icons { Icon }
import router
import widgets/dialog
import widgets/menus
import widgets/toasts
import /src/account
import ./sign_in { SignInAgain }
import /src/review

// Goes around every screen, including the sign-in form.
pub view Layout(children: view()) {
  <title>"Work Hours Owed"</title>
  if Server.session_ended { <SignInAgain/> }

  // An invisible screen keeps its typing and its scroll position.
  <div class.signed-out={Server.session_ended}>
    children()
    <dialog.ConfirmDialog/>
    <toasts.ToastList/>
  </div>

  // The last title wins, and the screen's may be private.
  if Server.session_ended { <title>"Sign in again"</title> }
}

// Goes around the screens that a visitor can see.
pub view VisitorLayout(children: view()) in Layout { <Doorstep>children()</Doorstep> }

pub view Doorstep(children: view()) {
  <main class="flow narrow doorstep">
    <hgroup>
      <Brand/><p>"Log your co-op hours, and quietly share the ones you can spare."</p>
    </hgroup>
    children()
  </main>
}

// Goes around the screens that need an account.
pub view Shell(children: view()) in Layout {
  live me = await Server.account.me()

  task live { await Server.follow_changes() }

  <div class="shell">
    <header>
      <Brand/>
      if @me.is_coordinator { <CoordinatorNav has_family={@me.has_family}/> }
      <AccountMenu name={@me.name}/>
    </header>
    <main class="flow">children()</main>
  </div>
}

view Brand() {
  <a class="brand" href="/"><Icon name={icons.sprout}/>"Work Hours Owed"</a>
}

view CoordinatorNav(has_family: Bool) {
  live queue = Server.review.queue()
  live waiting = @queue?.size else 0

  <nav>
    if has_family {
      <NavLink to="/" section="" icon={icons.house}>"My family"</NavLink>
    }
    <NavLink to="/families" section="families" icon={icons.users}>"Overview"</NavLink>
    <NavLink to="/review" section="review" icon={icons.clipboard_check}>
      "Review"
      if @waiting > 0 { <span class="badge primary">"{@waiting}"</span> }
    </NavLink>
    <NavLink to="/shifts" section="shifts" icon={icons.calendar_clock}>"Shifts"</NavLink>
    <NavLink to="/pool" section="pool" icon={icons.heart_handshake}>"Pool"</NavLink>
    <NavLink to="/setup/families" section="setup" icon={icons.settings}>"Setup"</NavLink>
  </nav>
}

// The link keeps the term that's being looked at.
view NavLink(to: Href, section: Str, icon: icons.Drawing, children: view()) {
  live is_current = (router.segments().first() else "") == section

  <a href={router.with_current_query(to)} aria-current={if @is_current { "page" }}>
    <Icon name={icon}/>
    children()
  </a>
}

view AccountMenu(name: Str) {
  <div class="row end">
    <menus.Menu class="ghost" aria-label="Account menu">
      view label() {
        <Avatar name={name}/>
        <span class="wide-only">{name}</span>
      }
      <menus.MenuLink href="/account">"Your account"</menus.MenuLink>
      <menus.MenuItem on.click={Server.sign_out("/")}>"Sign out"</menus.MenuItem>
    </menus.Menu>
  </div>
}
