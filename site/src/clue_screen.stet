// One clue. What's under it depends on who is looking, and on how far they've got.
import icons { Icon }
import widgets/relative_time { RelativeTime }
import ../../src/board
import ../../src/cards { Card }
import ../../src/solving { CluePage, Explanation, Progress }
import ./clue_actions { AuthorActions, StaffActions }
import ./clue_text { ClueText }
import ./difficulty { Difficulty }
import ./discussion { Discussion }
import ./layout { Shell }
import ./recipe_steps { RecipeSteps }
import ./report { Results }
import ./solver { GuessForm, Hints, WrongGuesses }
import ./squares { Squares }
import ./wording

view ClueScreen(id: Text) at "/clues/{id}" in Shell {
  live page = await Server.solving.page(id)

  <title>{@page.card.text}</title>
  <main class="flow reading" tabindex="-1">
    if @page.card.is_taken_down {
      <p class="alert danger">
        "Staff have taken this clue down. Only they and its author can see it."
      </p>
    }
    <Sheet page={@page}/>
    if @page.solution is some(solution) {
      if @page.card.standing is :author { <Results card={@page.card}/> }
      <Walkthrough solution={solution}/>
      <Discussion
        clue_id={id}
        author={@page.card.author}
        note={solution.note}
        is_author={@page.card.standing is :author}
      />
    } else if not is_shut_out(@page.card) {
      <Hints card={@page.card} hints={@page.progress?.hints else []}/>
    }
    if @page.may_moderate { <StaffActions card={@page.card}/> }
  </main>
}

// Staff can look at a closed clue that they haven't begun, but can't try it.
fn is_shut_out(card: Card) -> Bool { card.is_closed and card.standing is :untried }

// The clue itself, over either its answer or the squares to guess in.
view Sheet(page: CluePage) {
  live card = page.card
  live lines = page.solution?.lines else page.progress?.hints else []

  <article class="card sheet">
    <header>
      <p class="muted named">
        "By {@card.author}, " <RelativeTime at={@card.posted_at} is_past={true}/>
      </p>
      <Difficulty rating={@card.rating}/>
    </header>
    <h1 class="clue">
      <ClueText
        text={@card.text}
        pattern={@card.pattern}
        lines={@lines}
        definition={page.solution?.definition else ""}
      />
    </h1>
    if page.solution?.lines.last() is some(answer) {
      <Squares
        class="large"
        pattern={@card.pattern}
        letters={answer.letters}
        origins={answer.origins}
      />
      if @card.standing is :author {
        <AuthorActions card={@card} may_delete={page.may_delete}/>
      }
      if page.progress is some(progress) { <OwnResult card={@card} progress={progress}/> }
    } else if is_shut_out(@card) {
      <p class="alert">"The author has closed this clue to new solvers."</p>
    } else {
      <GuessForm
        card={@card}
        wrong_guesses={page.progress?.wrong_guesses else []}
        hint_count={page.progress?.hints.size else 0}
      />
    }
  </article>
}

view OwnResult(card: Card, progress: Progress) {
  <p role="status" class="alert" class.success={progress.summary.outcome is :solved}>
    "You {wording.result(progress.summary)}."
  </p>
  <WrongGuesses guesses={progress.wrong_guesses}/>
  <div class="row">
    <p class="muted">{wording.solved_by(card)}</p>
    <NextClue/>
  </div>
}

// Leads to the clue that most needs a tester.
view NextClue() {
  live waiting = Server.board.list()

  if @waiting?.cards.first() is some(next) {
    <a class="button end" href="/clues/{next.id}">"Next clue" <Icon name={icons.arrow_right}/></a>
  }
}

view Walkthrough(solution: Explanation) {
  <section>
    <h2>"How it works"</h2>
    if not solution.definition.is_empty() {
      <p class="muted">"The definition is “{solution.definition}”."</p>
    }
    <RecipeSteps lines={solution.lines}/>
  </section>
}
