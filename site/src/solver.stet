// What a solver uses until she has finished: the guess form and the hints.
import icons { Icon }
import widgets/dialog
import ../../share/answers
import ../../share/diagrams { Line }
import ../../src/cards { Card }
import ../../src/solving
import ./recipe_steps { RecipeSteps }
import ./squares { Squares }

pub view GuessForm(card: Card, wrong_guesses: [Text], hint_count: Int) {
  var typed = ""
  var last_miss: Text? = none
  live letters = answers.read_letters(@typed) else ""

  task forget_miss {
    restart on hint_count

    @last_miss = none
  }

  action guess() {
    skip if running

    (sent, sent_letters) = (@typed, @letters)
    @last_miss = none
    is_right = await Server.solving.guess(card.id, sent)
    if not is_right { @last_miss = sent_letters }
    if @typed == sent { @typed = "" }
  }

  <form on.submit={guess()}>
    <label for="guess"><Squares class="large" pattern={card.pattern} letters={@letters}/></label>
    <div class="row entry">
      <div>
        // If this were `required`, the browser would mark it as wrong once a miss had emptied it.
        <input
          id="guess"
          class="capitals"
          aria-label="Your guess"
          placeholder="Type your guess"
          value={edit @typed}
          on.input={@last_miss = none}
          autocomplete="off"
          spellcheck="false"
          autofocus
        />
      </div>
      <button class="primary">"Guess"</button>
    </div>
    <div class="row misses">
      <p role="status" class="danger">
        if @last_miss is some(miss) { "It isn't {miss}." }
      </p>
      <WrongGuesses guesses={wrong_guesses}/>
    </div>
  </form>
}

pub view WrongGuesses(guesses: [Text]) {
  if not guesses.is_empty() {
    <p class="row tried muted">
      "You tried"
      for guess in guesses { <del class="badge">{guess}</del> }
    </p>
  }
}

pub view Hints(card: Card, hints: [Line]) {
  live next = hints.size + 1

  action give_up() {
    skip if running

    is_sure = await dialog.confirm(
      "Give up on this clue?",
      detail: "You'll see the answer and the comments. Your result counts toward the clue's rating, and you can't try again.",
      accept: "Show the answer",
      decline: "Keep trying",
    )
    if is_sure { await Server.solving.give_up(card.id) }
  }

  <section tabindex="-1">
    <header>
      <h2>"Hints"</h2>
      <span class="muted">"{hints.size} of {card.step_count} steps uncovered"</span>
    </header>
    if hints.is_empty() {
      <p class="muted">
        "Each hint uncovers one step of the wordplay. Take what you need, since that's how the author learns how hard it is."
      </p>
    } else {
      <RecipeSteps lines={hints} aria-live="polite"/>
    }
    <div class="row">
      if @next <= card.step_count {
        <button on.click={await Server.solving.uncover(card.id, @next)}>
          <Icon name={icons.lightbulb}/>
          "Uncover step {@next}"
        </button>
      }
      <button class="ghost end" on.click={give_up()}><Icon name={icons.flag}/>"Give up"</button>
    </div>
  </section>
}
