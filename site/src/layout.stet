// The frames that go around the screens.
import avatar { Avatar }
import icons { Icon }
import router
import widgets/dialog
import ../../src/account
import ./sign_in { SignInAgain }

// Goes around every screen.
pub view Layout(children: view()) {
  <title>"Clue Workshop"</title>
  if Server.session_ended { <SignInAgain/> }

  // An invisible screen keeps its typing and its scroll position.
  <div class.signed-out={Server.session_ended}>children()</div>

  // The last title wins, and the screen's may be private.
  if Server.session_ended { <title>"Sign in again"</title> }
}

// Goes around the screens that need no account.
pub view VisitorLayout(children: view()) in Layout { <main class="flow narrow">children()</main> }

// Goes around a member's screens.
pub view Shell(children: view()) in Layout {
  live name = await Server.account.my_name()

  // New clues, results and comments appear as they're made.
  task live { await Server.follow_changes() }

  <div class="shell">
    <header>
      <a class="brand" href="/"><Logo/>"Clue Workshop"</a>
      <nav>
        <NavLink href="/" section=""><Icon name={icons.puzzle}/>"Solve"</NavLink>
        <NavLink href="/write" section="write"><Icon name={icons.pen_line}/>"Write"</NavLink>
        <NavLink href="/mine" section="mine"><Icon name={icons.notebook_tabs}/>"My clues"</NavLink>
        <NavLink href="/guide" section="guide"><Icon name={icons.book_open}/>"Guide"</NavLink>
      </nav>
      <div class="row">
        <a class="row account" href="/account" aria-label="Your account">
          <Avatar name={@name}/>
          <span class="wide-only named">{@name}</span>
        </a>
        <button class="ghost small" on.click={Server.sign_out("/")}>"Sign out"</button>
      </div>
    </header>
    children()
  </div>
  <dialog.ConfirmDialog/>
}

view NavLink(section: Str, children: view(), ...a) {
  <a aria-current={if (router.segments().first() else "") == section { "page" }} ...>
    children()
  </a>
}

// Goes around a member's screen that's just a form or a short list.
pub view NarrowShell(children: view()) in Shell { <main class="flow narrow">children()</main> }

// A corner of a crossword grid.
pub view Logo() {
  <svg class="logo" viewBox="0 0 26 26" aria-hidden="true">
    <path
      d="M1 1h24v24H1zM9 1v24M17 1v24M1 9h24M1 17h24"
      fill="none"
      stroke="currentColor"
      stroke-width="1.5"
    />
    <path d="M17 1h8v8h-8zM1 17h8v8H1z" fill="currentColor"/>
    <path d="M9.75 9.75h6.5v6.5h-6.5z" fill="#f2c230"/>
  </svg>
}

// An input and its label. If what's typed is refused, Stet puts the reason after the label, inside
// the div.
pub view Field(label: Str, ...input) {<div><label>{label} <input .../></label></div>}
