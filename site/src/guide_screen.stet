// How recipes, hints and ratings work. Its numbers come from the code that uses them.
import ../../share/ratings { Level }
import ./difficulty { Difficulty }
import ./example { Example }
import ./layout { Shell }

view GuideScreen() at "/guide" in Shell {
  <title>"How the workshop works"</title>
  <main class="flow reading">
    <h1>"How the workshop works"</h1>
    <p>
      "A wordplay clue gives its answer twice: once by a definition, and once by instructions for building it from other words."
    </p>
    <Example/>
    <Recipes/>
    <section>
      <h2>"Testing a clue"</h2>
      <p>
        "Guess, uncover the steps one at a time, or give up. Once you've solved it or given up, you see the answer and the comments, and can add your own."
      </p>
      <p>
        "The author sees your name beside your result. Wrong answers are shown only as totals, though with few solvers it may be plain whose they are."
      </p>
    </section>
    <Ratings/>
  </main>
}

view Recipes() {
  <section>
    <h2>"Writing a recipe"</h2>
    <p>
      "A recipe starts from words, which may be in the clue or only hinted at by it. Each later step uses up earlier pieces, and the last has to spell the answer exactly. A step's cue is the part of the clue that signals it."
    </p>
    <ul class="list">
      <li><strong>"Join"</strong><span class="end">"CAR + PET makes CARPET"</span></li>
      <li><strong>"Scramble"</strong><span class="end">"CARTHORSE makes ORCHESTRA"</span></li>
      <li><strong>"Reverse"</strong><span class="end">"STRESSED makes DESSERTS"</span></li>
      <li><strong>"Put inside"</strong><span class="end">"WAR in COD makes COWARD"</span></li>
    </ul>
  </section>
}

view Ratings() {
  <section>
    <h2>"Ratings"</h2>
    <p>"Everyone who finishes a clue gives it one score, and its difficulty is their average."</p>
    <ul class="scores">
      <li>"Solving it unaided at the first guess scores 0."</li>
      <li>
        "Hints add up to {ratings.all_hints_score}, by the share of the steps that you uncovered."
      </li>
      <li>
        "Your first {ratings.counted_wrong_guesses} wrong guesses add {ratings.wrong_guess_score} each."
      </li>
      <li>"Giving up scores {ratings.give_up_score}."</li>
    </ul>
    <ul class="list levels">
      for level in Level.all {
        highest = (Level.all.get(Int(level) + 1)?.lowest else 101) - 1
        <li>
          <Difficulty rating={level.lowest}/><span class="end">"{level.lowest} to {highest}"</span>
        </li>
      }
    </ul>
  </section>
}
