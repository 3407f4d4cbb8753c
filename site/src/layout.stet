// What the screens share.
import avatar { Avatar }
import icons { Icon }
import router
import widgets/dialog
import widgets/toasts
import ../../src/account
import ./sign_in { SignInAgain }

// Goes around every screen, including the sign-in form.
pub view Layout(children: view()) {
  <title>"Loud Jobs and Quiet Jobs"</title>
  if Server.session_ended { <SignInAgain/> }

  // An invisible screen keeps its typing and its scroll position.
  <div class.signed-out={Server.session_ended}>children()</div>
  <dialog.ConfirmDialog/>
  <toasts.ToastList/>

  // The last title wins, and the screen's may be private.
  if Server.session_ended { <title>"Sign in again"</title> }
}

// Goes around the screens that need an account.
pub view Shell(children: view()) in Layout {
  live name = await Server.account.my_name()
  live is_manager = await Server.account.is_manager()

  task live { await Server.follow_changes() }

  <div class="shell">
    <header>
      <a class="brand" href="/"><Icon name={icons.audio_waveform}/>"Loud & Quiet"</a>
      <nav>
        <NavLink to="/" section=""><Icon name={icons.calendar_days}/>"Plan"</NavLink>
        <NavLink to="/queue" section="queue"><Icon name={icons.list_ordered}/>"Queue"</NavLink>
        <NavLink to="/jobs" section="jobs"><Icon name={icons.flask_conical}/>"Jobs"</NavLink>
        <NavLink to="/away" section="away"><Icon name={icons.plane}/>"Away"</NavLink>
        <NavLink to="/rooms" section="rooms"><Icon name={icons.door_closed}/>"Rooms"</NavLink>
        if @is_manager {
          <NavLink to="/hours" section="hours"><Icon name={icons.clock}/>"Hours"</NavLink>
          <NavLink to="/people" section="people"><Icon name={icons.users}/>"People"</NavLink>
        }
      </nav>
      <div class="row">
        <a class="me" href="/account" aria-label="Your account">
          <Avatar name={@name}/>
          <span class="wide-only">{@name}</span>
        </a>
        <button class="ghost small" on.click={Server.sign_out("/")}>"Sign out"</button>
      </div>
    </header>
    <main class="flow">children()</main>
  </div>
}

// `section` is the first part of the addresses that the link stands for.
view NavLink(to: Href, section: Str, children: view()) {
  <a href={to} aria-current={if (router.segments().first() else "") == section { "page" }}>
    children()
  </a>
}

// Goes around the screens that a visitor may see.
pub view Lobby(children: view()) in Layout { <Welcome>children()</Welcome> }

pub view Welcome(children: view()) {
  <main class="lobby">
    <div class="welcome">
      <Icon name={icons.audio_waveform}/>
      <p class="name">
        <span class="loud">"Loud Jobs"</span>" and "<span class="quiet">"Quiet Jobs"</span>
      </p>
      <p class="muted">"Who can share the acoustics lab, and when."</p>
    </div>
    children()
  </main>
}

// An input and its label. If what's typed is refused, Stet puts the reason after the label, inside
// the div.
pub view Field(label: Str, ...input) {<div><label>{label} <input .../></label></div>}
