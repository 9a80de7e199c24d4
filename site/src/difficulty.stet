// A clue's rating, as five squares that fill up and a word.
import ../../share/ratings { Level }

pub view Difficulty(rating: Int?, ...span) {
  live level = rating.map(ratings.level_of)

  <span class="difficulty" ...>
    <span class="pips" aria-hidden="true">
      for pip in Level.all {
        <span class.filled={@level is some(reached) and Int(pip) <= Int(reached)}></span>
      }
    </span>
    <span class.muted={rating is none}>{@level?.title else "Unrated"}</span>
  </span>
}
