// What the screens share.
import ./sign_in { SignInAgain }

// Goes around every screen.
pub view Layout(children: view()) {
  <title>"Ready but Buried"</title>
  if Server.session_ended { <SignInAgain/> }

  // An invisible screen keeps its typing and its scroll position.
  <div class.signed-out={Server.session_ended}>children()</div>

  // The last title wins, and the screen's may be private.
  if Server.session_ended { <title>"Sign in again"</title> }
}

// Goes around what a visitor may see.
pub view Lobby(children: view()) in Layout { <Centered>children()</Centered> }

pub view Centered(children: view()) {
  <main class="flow narrow lobby">
    <Brand/>
    children()
  </main>
}

// The mark is a ready container under two others.
pub view Brand() {
  <a class="brand" href="/" aria-label="Ready but Buried">
    <svg viewBox="0 0 24 24" width="24" height="24" aria-hidden="true">
      <rect x="2" y="1" width="20" height="6" rx="1" fill="#94a3b8"/>
      <rect x="2" y="9" width="20" height="6" rx="1" fill="#f0b429"/>
      <rect x="2" y="17" width="20" height="6" rx="1" fill="#1f9d5b"/>
    </svg>
    <span>"Ready but Buried"</span>
  </a>
}

// An input and its label. If what's typed is refused, Stet puts the reason after the label, inside
// the div.
pub view Field(label: Str, ...input) {<div><label>{label} <input .../></label></div>}
