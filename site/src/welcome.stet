// What a visitor sees in place of any screen that needs an account.
import ./example { Example }
import ./layout { Logo }
import ./sign_in { SignInForm }

pub view Welcome() {
  <main>
    <div class="stack pitch">
      <p class="row brand"><Logo/>"Clue Workshop"</p>
      <h1>"Fresh eyes for every clue"</h1>
      <p class="muted">
        "Post a wordplay clue and have it checked letter by letter. Test solvers then show you how hard it is, and where it led them astray."
      </p>
    </div>
    <div class="form"><SignInForm/></div>
    <Example/>
  </main>
}
