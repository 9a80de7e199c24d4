// Who may see and do what. Queries and mutations get their rows from these functions, and don't
// test the user themselves.
import calls
import server/backend { User }
import server/private_rows
import ../share/entries { Solution }
import ./state { Clue, State }

// ## Clues

// Every clue that `user` may see, with its id, newest first.
pub fn visible_clues(db: State, _user: User) -> List<(Text, Clue)> {
  db.clues.all().reversed().map(row => (row.key(), row.value()))
}

pub fn clue(db: State, _user: User, id: Str) -> Clue {
  db.clues.get(id) else fail calls.not_found("That clue isn't here. It may have been deleted.")
}

// ## Spoilers

pub fn may_see_spoilers(db: State, user_id: Str, id: Str) -> Bool {
  db.clues.get(id) is some(found) and found.author_id == user_id
}

pub fn solution(db: State, user: User, id: Str) -> Solution? {
  if may_see_spoilers(db, user.id, id) { unlock_solution(db, id) } else { none }
}

// This is private, so the functions above are the only ways to learn anything about a solution.
fn unlock_solution(db: State, id: Str) -> Solution {
  stored = db.solutions.get(id) else panic("each clue has a solution")
  stored.read(private_rows.read_as(stored.owner)) else panic("that's its owner")
}
