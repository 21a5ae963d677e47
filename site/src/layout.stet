// What goes around the screens.
import avatar { Avatar }
import icons { Icon }
import router
import widgets/toasts
import ../../src/account { Profile }
import ../../src/inbox
import ./badges { Count }
import ./sign_in { SignInAgain }

pub view Layout(children: view()) {
  <title>"Help desk"</title>
  if Server.session_ended { <SignInAgain/> }

  // An invisible screen keeps its typing and its scroll position.
  <div class.signed-out={Server.session_ended}>children()</div>
  <toasts.ToastList/>

  // The last title wins, and the screen's may be private.
  if Server.session_ended { <title>"Sign in again"</title> }
}

// Goes around the screens that need no account.
pub view Doorway(children: view()) in Layout { <DoorFrame>children()</DoorFrame> }

pub view DoorFrame(children: view()) {
  <main class="flow narrow doorway">
    <Brand/>
    children()
  </main>
}

// Goes around the screens that need an account. Each of them draws its own <main>.
pub view Shell(children: view()) in Layout {
  live me = await Server.account.me()

  task live { await Server.follow_changes() }

  <div class="shell" class.side={@me.is_agent}>
    <header>
      <Brand/>
      if @me.is_agent { <Navigation me={@me}/> }
      <div class="row account">
        <a href="/account" aria-label="Your account">
          <Avatar name={@me.name}/>
          <span class="wide-only">{@me.name}</span>
        </a>
        <button
          class="ghost icon"
          aria-label="Sign out"
          title="Sign out"
          on.click={Server.sign_out("/")}
        >
          <Icon name={icons.log_out}/>
        </button>
      </div>
    </header>
    children()
  </div>
}

view Brand() {
  <a class="brand" href="/"><Icon name={icons.send}/>"Help desk"</a>
}

view Navigation(me: Profile) {
  live counts = Server.inbox.counts()

  <nav>
    <NavLink section="inbox">
      <Icon name={icons.inbox}/>
      "Inbox "
      <Count number={@counts?.to_answer else 0}/>
    </NavLink>
    if me.is_senior {
      <NavLink section="review">
        <Icon name={icons.clipboard_check}/>
        "Review "
        <Count number={@counts?.to_review else 0}/>
      </NavLink>
      <NavLink section="sent"><Icon name={icons.mail_check}/>"Sent alone"</NavLink>
    }
    <NavLink section="trust"><Icon name={icons.layout_grid}/>"My trust"</NavLink>
    if me.is_senior {
      <NavLink section="team"><Icon name={icons.graduation_cap}/>"Team"</NavLink>
      <NavLink section="topics"><Icon name={icons.tags}/>"Topics"</NavLink>
    }
    if me.role is :admin {
      <NavLink section="people"><Icon name={icons.users}/>"People"</NavLink>
    }
  </nav>
}

view NavLink(section: Str, children: view()) {
  <a href="/{section}" aria-current={if router.segments().first() == section { "page" }}>
    children()
  </a>
}

// An input and its label. If what's typed is refused, Stet puts the reason after the label, inside
// the div.
pub view Field(label: Str, ...input) {<div><label>{label} <input .../></label></div>}
