// Proofs that a clue's secrets make no difference to what a solver is sent before she has finished.
// Each makes a reply, swaps a secret for any other, and makes the reply again. Nothing calls them.
import server/backend { Tx, User }
import server/private_rows { Private }
import ../share/answers { Letters }
import ../share/diagrams
import ../share/entries { Solution }
import ./access
import ./board { Order, Shelf }
import ./comments
import ./solving
import ./state { Comment, State }

// A refusal could give a secret away too, so it's compared like any other reply.
type Reply<T, E> = sent(T) | refused(E)

fn reply<T, E>(ask: fn() -> T fails E) -> Reply<T, E> {
  :sent(ask() catch refusal { return :refused(refusal) })
}

fn is_finisher(db: State, user: User, id: Str) -> Bool {
  db.attempts.get((id, user.id))?.outcome is some(:solved | :gave_up)
}

fn is_author_or_finisher(db: State, user: User, id: Str) -> Bool {
  db.clues.get(id)?.author_id == user.id or is_finisher(db, user, id)
}

// Someone who hasn't taken a hint learns nothing at all.
pub fn page_hides_solution(edit db: State, user: User, id: Text, other: Solution) -> ProofOnly<Bool>
    fails nothing {
  claim result

  has_hints = (db.attempts.get((id, user.id))?.hints else 0) > 0
  if is_author_or_finisher(db, user, id) or has_hints { return proof_only(true) }

  before = reply(() => solving.page(user, db, id))
  db.solutions.put(id, Private(id, other))
  after = reply(() => solving.page(user, db, id))
  proof_only(identical(before, after))
}

// With `n` hints, she learns the first `n` steps and no more.
pub fn page_hides_later_steps(
  edit db: State,
  user: User,
  id: Text,
  other: Solution,
) -> ProofOnly<Bool> fails nothing {
  claim result

  if is_author_or_finisher(db, user, id) { return proof_only(true) }
  hints = db.attempts.get((id, user.id))?.hints else 0
  spec is_alike =
    access.saved_solution(db, id) is some(saved) and diagrams.begin_alike(saved, other, hints)
  proof if access.saved_solution(db, id) is some(saved) {
    diagrams.hints_hide_the_rest(saved, other, hints)
  }

  before = reply(() => solving.page(user, db, id))
  db.solutions.put(id, Private(id, other))
  after = reply(() => solving.page(user, db, id))

  // Only the hints could differ. Saying so keeps the search short.
  prove if is_alike and before is :sent(first) and after is :sent(second) {
    first.progress?.hints == second.progress?.hints
  }

  proof_only(if is_alike { identical(before, after) })
}

// Until she has finished a clue, her board doesn't depend on its solution, at any search and in any
// order.
pub fn board_hides_solution(
  edit db: State,
  user: User,
  shelf: Shelf,
  order: Order,
  search: Text,
  page: Int,
  id: Text,
  other: Solution,
) -> ProofOnly<Bool> fails nothing {
  claim result

  if is_finisher(db, user, id) { return proof_only(true) }

  before = reply(() => board.list(user, db, shelf: shelf, order: order, search: search, page: page))
  db.solutions.put(id, Private(id, other))
  after = reply(() => board.list(user, db, shelf: shelf, order: order, search: search, page: page))
  proof_only(identical(before, after))
}

// A guess that misses tells her nothing else, but for the answer's length. Nor does one that's
// refused, even if it's right. This is the only function that opens a solution for a guess.
pub fn miss_hides_solution(
  edit db: State,
  tx: Tx,
  id: Text,
  letters: Letters,
  other: Solution,
) -> ProofOnly<Bool> fails nothing {
  claim result

  before = reply(() => access.attempt_after_guess(db, tx, id, letters))
  db.solutions.put(id, Private(id, other))
  after = reply(() => access.attempt_after_guess(db, tx, id, letters))
  proof_only(
    if access.saved_solution(old db, id) is some(saved)
        and are_as_long(saved, other)
        and (before is :refused(_) or misses_both(letters, saved, other)) {
      identical(before, after)
    }
  )
}

spec fn are_as_long(one: Solution, other: Solution) -> Bool {
  answers.letters_of(one.answer).size == answers.letters_of(other.answer).size
}

spec fn misses_both(guess: Str, one: Solution, other: Solution) -> Bool {
  guess.bytes != answers.letters_of(one.answer) and guess.bytes != answers.letters_of(other.answer)
}

pub fn list_hides_comments(
  edit db: State,
  user: User,
  id: Text,
  comment_id: Text,
  comment: Private<Comment>,
) -> ProofOnly<Bool> fails nothing {
  claim result

  if is_author_or_finisher(db, user, id) { return proof_only(true) }

  before = reply(() => comments.list(user, db, id))
  db.comments.put((id, comment_id), comment)
  after = reply(() => comments.list(user, db, id))
  proof_only(identical(before, after))
}
