// One clue. What's under it depends on who is looking.
import widgets/relative_time { RelativeTime }
import ../../src/solving
import ./clue_text { ClueText }
import ./layout { Shell }
import ./recipe_steps { RecipeSteps }
import ./squares { Squares }

view ClueScreen(id: Text) at "/clues/{id}" in Shell {
  live page = await Server.solving.page(id)
  live card = @page.card
  live lines = @page.solution?.lines else []

  <title>{@card.text}</title>
  <main class="flow reading">
    <article class="card sheet">
      <p class="muted">
        "By {@card.author}, " <RelativeTime at={@card.posted_at} is_past={true}/>
      </p>
      <h1 class="clue">
        <ClueText
          text={@card.text}
          pattern={@card.pattern}
          lines={@lines}
          definition={@page.solution?.definition else ""}
        />
      </h1>
      if @lines.last() is some(answer) {
        <Squares
          class="large"
          pattern={@card.pattern}
          letters={answer.letters}
          origins={answer.origins}
        />
      }
    </article>
    if @page.solution is not none {
      <section>
        <h2>"How it works"</h2>
        <RecipeSteps lines={@lines}/>
      </section>
    }
  </main>
}
