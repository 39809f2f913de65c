// What the pages share. In this app a screen is a frame of mesh, so what has an address is called a
// page.
import avatar { Avatar }
import drafts
import icons { Icon }
import router
import widgets/dialog
import widgets/toasts
import ../../src/account
import ./sign_in { SignInAgain }

// Goes around every page.
pub view Layout(children: view()) {
  <title>"Screens Ready for Press"</title>
  if Server.session_ended { <SignInAgain/> }

  // An invisible page keeps its typing and its scroll position.
  <div class.signed-out={Server.session_ended}>children()</div>

  // The last title wins, and the page's may be private.
  if Server.session_ended { <title>"Sign in again"</title> }
}

// Goes around the pages that need an account.
pub view Shell(children: view()) in Layout {
  live name = await Server.account.my_name()
  live actions = await Server.account.my_actions()

  task live { await Server.follow_changes() }

  <div class="shell">
    <header>
      <a class="brand" href="/" aria-label="Screens Ready">
        <Logo/><span class="brand-name">"Screens Ready"</span>
      </a>
      <nav>
        <a href="/" aria-current={current("")}><Icon name={icons.shirt}/>"Board"</a>
        <a href="/darkroom" aria-current={current("darkroom")}>
          <Icon name={icons.lamp_ceiling}/>"Darkroom"
        </a>
        <a href="/jobs" aria-current={current("jobs")}><Icon name={icons.clipboard_list}/>"Jobs"</a>
        <a href="/screens" aria-current={current("screens")}><Icon name={icons.frame}/>"Screens"</a>
        if @actions.has(:manage_people) {
          <a href="/people" aria-current={current("people")}><Icon name={icons.users}/>"People"</a>
        }
      </nav>
      <div class="row">
        <a class="me" href="/account" aria-label="Your account">
          <Avatar name={@name}/>
          <span class="my-name">{@name}</span>
        </a>
        <button class="ghost small" on.click={Server.sign_out("/")}>"Sign out"</button>
      </div>
    </header>
    <div class="unsaved"><drafts.UnsavedDrafts/></div>
    children()
  </div>
  <dialog.ConfirmDialog/>
  <toasts.ToastList/>
}

fn current(section: Str) -> Literal? {
  if (router.segments().first() else "") == section { "page" } else { none }
}

// Goes around the pages that a visitor can see.
pub view VisitorLayout(children: view()) in Layout { <Doorstep>children()</Doorstep> }

pub view Doorstep(children: view()) {
  <main class="flow doorstep">
    <p class="wordmark"><Logo/>"Screens Ready for Press"</p>
    children()
  </main>
}

// Three overprinted dots of ink.
view Logo() {
  <svg class="logo" viewBox="0 0 24 24" aria-hidden="true">
    <circle cx="12" cy="8" r="7" fill="#facc15"/>
    <circle cx="7.5" cy="15.5" r="7" fill="#06b6d4" fill-opacity="0.85"/>
    <circle cx="16.5" cy="15.5" r="7" fill="#e11d8f" fill-opacity="0.75"/>
  </svg>
}

// An input and its label. If what's typed is refused, Stet puts the reason after the label, inside
// the div.
pub view Field(label: Str, ...input) {<div><label>{label} <input .../></label></div>}
