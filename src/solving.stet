// One clue, as the person who is looking at it may see it.
import server/backend { User }
import ../share/diagrams { Line }
import ../share/entries { Solution }
import ./access
import ./cards { Card }
import ./state { State }

// The last line's letters are the answer's.
pub data Explanation { lines: List<Line>, definition: Text, note: Text }

pub data CluePage { card: Card, solution: Explanation? }

export query page(user: User, db: State, id: Text) -> CluePage {
  clue = access.clue(db, user, id)
  CluePage { card: cards.of(db, id, clue), solution: access.solution(db, user, id).map(explain) }
}

fn explain(solution: Solution) -> Explanation {
  lines = diagrams.of_solution(solution)
  Explanation { lines, definition: solution.definition, note: solution.note }
}
