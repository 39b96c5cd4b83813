// The frames that go around the screens.
import avatar { Avatar }
import icons { Icon }
import router
import widgets/dialog
import widgets/toasts
import ../../src/account
import ../../src/desk
import ./sign_in { SignInAgain }

// Goes around every screen.
pub view Layout(children: view()) {
  <title>"Sampling Desk"</title>
  if Server.session_ended { <SignInAgain/> }

  // An invisible screen keeps its typing and its scroll position.
  <div class.signed-out={Server.session_ended}>children()</div>
  <dialog.ConfirmDialog/>
  <toasts.ToastList/>

  // The last title wins, and the screen's may be private.
  if Server.session_ended { <title>"Sign in again"</title> }
}

// Goes around the screens that a visitor can see.
pub view VisitorLayout(children: view()) in Layout { <Porch>children()</Porch> }

pub view Porch(children: view()) {
  <div class="porch">
    <aside>
      <Icon name={icons.feather}/>
      <p class="motto">"Cut as little as we can, from what we can best spare."</p>
      <p>
        "The museum's sampling desk weighs each request for bone, skin or feather against what would remain."
      </p>
    </aside>
    <main class="flow narrow">children()</main>
  </div>
}

// Goes around the screens that need an account.
pub view Shell(children: view()) in Layout {
  live me = await Server.account.me()
  live waiting = await Server.desk.waiting_count()

  task live { await Server.follow_changes() }

  <div class="shell side">
    <header>
      <a class="brand" href="/"><Icon name={icons.feather}/>"Sampling Desk"</a>
      <nav>
        <NavLink section="">
          <Icon name={icons.inbox}/>
          "Desk"
          if @waiting > 0 {
            <span class="badge primary waiting" title="Waiting for you">"{@waiting}"</span>
          }
        </NavLink>
        if @me.duties.has(:oversee) {
          <NavLink section="requests"><Icon name={icons.scroll_text}/>"Requests"</NavLink>
        }
        <NavLink section="ask"><Icon name={icons.scale}/>"Ask"</NavLink>
        <NavLink section="specimens"><Icon name={icons.bone}/>"Collection"</NavLink>
        <NavLink section="species"><Icon name={icons.bird}/>"Species"</NavLink>
        if @me.duties.has(:manage_people) {
          <NavLink section="people"><Icon name={icons.users}/>"People"</NavLink>
        }
      </nav>
      <div class="row me">
        <a href="/account" aria-label="Your account">
          <Avatar name={@me.name}/>
          <span class="wide-only">{@me.name} <small>{@me.role.name}</small></span>
        </a>
        // This waits for unfinished saves itself, and holds even if the tab is closed meanwhile.
        <button class="ghost icon end" title="Sign out" on.click={Server.sign_out("/")}>
          <Icon name={icons.log_out}/>
          <span class="sr-only">"Sign out"</span>
        </button>
      </div>
    </header>
    <main class="flow">children()</main>
  </div>
}

view NavLink(section: Str, children: view()) {
  live is_current = (router.segments().first() else "") == section

  <a href="/{section}" aria-current={if @is_current { "page" }}>
    children()
  </a>
}

// An input and its label. If what's typed is refused, Stet puts the reason after the label, inside
// the div.
pub view Field(label: Str, ...input) {<div><label>{label} <input .../></label></div>}
