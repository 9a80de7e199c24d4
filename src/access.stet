// Who may see and do what. Queries and mutations get their rows from these functions, and don't
// test the user themselves.
import server/backend { User }
import ./state { Clue, State }

// Every clue that `user` may see, with its id, newest first.
pub fn visible_clues(db: State, _user: User) -> List<(Text, Clue)> {
  db.clues.all().reversed().map(row => (row.key(), row.value()))
}
