// How recipes, hints and ratings work. Its numbers come from the code that uses them.
import ../../share/entries { Kind }
import ../../share/ratings { Level }
import ./difficulty { Difficulty }
import ./example { Example }
import ./layout { Shell }
import ./wording { title_of }

view GuideScreen() at "/guide" in Shell {
  <title>"How the workshop works"</title>
  <main class="flow reading">
    <h1>"How the workshop works"</h1>
    <p>
      "A wordplay clue gives its answer twice: once by a definition, and once by instructions for building it from other words."
    </p>
    <Example/>
    <Recipes/>
    <section>
      <h2>"Testing a clue"</h2>
      <p>
        "Guess, uncover the steps one at a time, or give up. Once you've solved it or given up, you see the answer and the comments, and can add your own."
      </p>
      <p>
        "The author sees your name beside your result. Wrong answers are shown only as totals, though with few solvers it may be plain whose they are."
      </p>
    </section>
    <Ratings/>
  </main>
}

view Recipes() {
  <section>
    <h2>"Writing a recipe"</h2>
    <p>
      "A recipe starts from words, which may be quoted from the clue or only hinted at by it. Each later step uses up earlier pieces, and the last has to spell the answer exactly. A step's cue is the part of the clue that signals it."
    </p>
    <ul class="list kinds">
      for kind in Kind.all {
        (rule, example) = explanation_of(kind)
        <li><div><strong>{title_of(kind)}</strong>" {rule}"<small>{example}</small></div></li>
      }
    </ul>
  </section>
}

table explanation_of(kind: Kind) -> (Str, Str) {
  :word     => ("brings in letters that the clue hints at.", "“Vehicle” gives CAR")
  :quote    => ("brings in whole words that stand side by side in the clue.", "“Dirty room” gives DIRTYROOM")
  :join     => ("puts pieces end to end.", "CAR + PET makes CARPET")
  :scramble => ("puts a piece in a new order.", "CARTHORSE makes ORCHESTRA")
  :reverse  => ("turns a piece around.", "STRESSED makes DESSERTS")
  :insert   => ("puts one piece between two letters of another.", "WAR in COD makes COWARD")
  :pick     => ("keeps the first, last, outer or middle letters of each word in a Quote, or the odd or even letters of all of it.", "The first letters of “some troupe adore rising” make STAR")
  :hidden   => ("keeps an unbroken run of a Quote, with a letter from every word and at least one left over.", "“Scar, petty” hides CARPET")
  :trim     => ("removes a piece's first, last, outer or middle letters.", "BEAST without its first letter makes EAST")
  :take_out => ("removes one piece from another.", "LAN out of PLANET makes PET")
}

view Ratings() {
  <section>
    <h2>"Ratings"</h2>
    <p>"Everyone who finishes a clue gives it one score, and its difficulty is their average."</p>
    <ul class="scores">
      <li>"Solving it unaided at the first guess scores 0."</li>
      <li>
        "Hints add up to {ratings.all_hints_score}, by the share of the steps that you uncovered."
      </li>
      <li>
        "Your first {ratings.counted_wrong_guesses} wrong guesses add {ratings.wrong_guess_score} each."
      </li>
      <li>"Giving up scores {ratings.give_up_score}."</li>
    </ul>
    <ul class="list levels">
      for level in Level.all {
        highest = (Level.all.get(Int(level) + 1)?.lowest else 101) - 1
        <li>
          <Difficulty rating={level.lowest}/><span class="end">"{level.lowest} to {highest}"</span>
        </li>
      }
    </ul>
  </section>
}
