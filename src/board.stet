// The list of clues that members choose from.
import server/backend { User }
import ./access
import ./cards { Card }
import ./state { State }

export query list(user: User, db: State) -> List<Card> {
  access.visible_clues(db, user).map(((id, clue)) => cards.of(db, id, clue))
}
