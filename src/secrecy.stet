// Proofs that a clue's secrets make no difference to what a solver is sent before she has finished.
// Each makes a reply, swaps a secret for any other, and makes the reply again. Nothing calls them.
import server/backend { User }
import server/private_rows { Private }
import ../share/entries { Solution }
import ./comments
import ./solving
import ./state { Comment, State }

// A refusal could give a secret away too, so it's compared like any other reply.
type Reply<T, E> = sent(T) | refused(E)

fn reply<T, E>(ask: fn() -> T fails E) -> Reply<T, E> {
  :sent(ask() catch refusal { return :refused(refusal) })
}

fn is_author_or_finisher(db: State, user: User, id: Str) -> Bool {
  db.clues.get(id)?.author_id == user.id
    or db.attempts.get((id, user.id))?.outcome is some(:solved | :gave_up)
}

// Hints are meant to depend on the solution, so this is about someone who hasn't taken one.
pub fn page_hides_solution(edit db: State, user: User, id: Text, other: Solution) -> ProofOnly<Bool>
    fails nothing {
  claim result

  has_hints = (db.attempts.get((id, user.id))?.hints else 0) > 0
  if is_author_or_finisher(db, user, id) or has_hints { return proof_only(true) }

  before = reply(() => solving.page(user, db, id))
  db.solutions.put(id, Private(id, other))
  after = reply(() => solving.page(user, db, id))
  proof_only(identical(before, after))
}

pub fn list_hides_comments(
  edit db: State,
  user: User,
  id: Text,
  comment_id: Text,
  comment: Private<Comment>,
) -> ProofOnly<Bool> fails nothing {
  claim result

  if is_author_or_finisher(db, user, id) { return proof_only(true) }

  before = reply(() => comments.list(user, db, id))
  db.comments.put((id, comment_id), comment)
  after = reply(() => comments.list(user, db, id))
  proof_only(identical(before, after))
}
