// What a member may know about a clue, and where they stand with it.
import server/backend { User }
import ../share/ratings { Tally }
import ./access
import ./account
import ./state { Clue, State }

pub type Standing = author | untried | trying | solved | gave_up

pub data Card {
  key id: Text,
  text: Text,
  pattern: Text,
  step_count: Int,
  author: Text,
  posted_at: Moment,
  is_closed: Bool,
  is_taken_down: Bool,
  results: Int,
  solves: Int,
  rating: Int?,
  standing: Standing,
  // Only a search sets this, and only on a clue that she has finished.
  matched_answer: Text? = none,
}

pub fn of(db: State, user: User, id: Str, clue: Clue) -> Card {
  tally = db.tallies.get(id) else Tally {}
  Card {
    id,
    text: clue.text,
    pattern: clue.pattern,
    step_count: clue.step_count,
    author: account.name_of(db, clue.author_id),
    posted_at: clue.posted_at,
    is_closed: clue.is_closed,
    is_taken_down: clue.is_taken_down,
    results: tally.results,
    solves: tally.solves,
    rating: tally.rating().map(score => Int(score)),
    standing: standing(db, user, id, clue),
  }
}

fn standing(db: State, user: User, id: Str, clue: Clue) -> Standing {
  if clue.author_id == user.id { return :author }
  attempt = access.own_attempt(db, user, id) else return :untried
  match attempt.outcome {
    :trying => :trying
    :solved => :solved
    :gave_up => :gave_up
  }
}
