// A worked clue, for the welcome screen and the guide.
import ../../share/diagrams
import ../../share/entries { Solution }
import ../../share/recipes { Step }
import ./clue_text { ClueText }
import ./recipe_steps { RecipeSteps }

fn solution() -> Solution {
  steps: List<Step> = [
    Step { move: :word("COD"), cue: "fish" },
    Step { move: :word("WAR"), cue: "conflict" },
    Step { move: :insert(2), inputs: [1, 0], cue: "inside" },
  ]

  Solution { answer: "COWARD", steps, definition: "Chicken" }
}

pub view Example() {
  live lines = diagrams.of_solution(solution())

  <figure class="card sheet" aria-label="An example">
    <p class="clue" style.font-size="1.45rem">
      <ClueText
        text="Chicken or fish? There's conflict inside"
        pattern="______"
        lines={@lines}
        definition={solution().definition}
      />
    </p>
    <RecipeSteps lines={@lines}/>
  </figure>
}
