// The page. Each screen is a view with an address. They're in the files that are imported here.
import calls { CallError }
import drafts
import site
import ./layout { Layout }
import ./account_screen
import ./board_screen
import ./clue_screen
import ./guide_screen
import ./my_clues_screen
import ./people_screen
import ./reset_screens
import ./welcome { Welcome }
import ./write_screen

const config = site.Config {}

// This takes a screen's place if there's no such address, or if a query that the screen awaits is
// refused.
view ErrorPage(error: CallError) at else in Layout {
  // If a session has just ended, the layout is already offering a sign-in.
  if error.kind is :signed_out and not Server.session_ended {
    <Welcome/>
  } else {
    <main class="flow narrow">
      <h1>{error.message}</h1>
      // What she had typed here, if this was a rework of a clue that has since been deleted.
      <drafts.UnsavedDrafts/>
      <a href="/">"Go to the clues"</a>
    </main>
  }
}
