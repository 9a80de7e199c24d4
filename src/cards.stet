// What any member may know about a clue.
import ../share/ratings { Tally }
import ./account
import ./state { Clue, State }

pub data Card {
  key id: Text,
  text: Text,
  pattern: Text,
  step_count: Int,
  author: Text,
  posted_at: Moment,
  results: Int,
  solves: Int,
  rating: Int?,
}

pub fn of(db: State, id: Str, clue: Clue) -> Card {
  tally = db.tallies.get(id) else Tally {}
  Card {
    id,
    text: clue.text,
    pattern: clue.pattern,
    step_count: clue.step_count,
    author: account.name_of(db, clue.author_id),
    posted_at: clue.posted_at,
    results: tally.results,
    solves: tally.solves,
    rating: tally.rating().map(score => Int(score)),
  }
}
