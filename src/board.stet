// The list of clues that members choose from.
import server/backend { User }
import ./access
import ./account
import ./state { State }

pub data ClueCard { key id: Text, text: Text, pattern: Text, author: Text, posted_at: Moment }

export query list(user: User, db: State) -> List<ClueCard> {
  access.visible_clues(db, user).map(((id, clue)) => ClueCard {
    id,
    text: clue.text,
    pattern: clue.pattern,
    author: account.name_of(db, clue.author_id),
    posted_at: clue.posted_at,
  })
}
