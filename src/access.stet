// Who may see and do what. Queries and mutations get their rows from these functions, and don't
// test the user themselves.
import calls
import server/backend { Tx, User }
import server/members { Member }
import server/private_rows
import ../share/answers { Letters }
import ../share/diagrams { Line }
import ../share/entries { Solution }
import ./attempts { Attempt, Summary }
import ./roles { Role }
import ./state { Clue, Comment, State }

pub fn is_staff(role: Int) -> Bool { role >= Role.staff.rank() }

// ## Clues

// Who may see a clue's words, as NOTES.md has it. This and `may_move` are for the claims.
pub spec fn may_see(db: State, user_id: Str, role: Int, id: Str) -> Bool {
  found = db.clues.row(id) else return false
  has_begun = db.attempts.row((id, user_id)) is not none
  found.author_id == user_id
    or role >= Role.staff.rank()
    or (not found.is_taken_down and (has_begun or not found.is_closed))
}

// Who may guess, take a hint or give up.
pub spec fn may_move(db: State, user_id: Str, role: Int, id: Str) -> Bool {
  found = db.clues.row(id) else return false
  found.author_id != user_id
    and (not found.is_taken_down or role >= Role.staff.rank())
    and match db.attempts.row((id, user_id)) {
      some(attempt) => attempt.outcome is :trying
      none => not found.is_closed
    }
}

// Why `user_id` may not see this clue, or none if she may. Closing a clue doesn't take it from
// those who have begun it, nor from staff, or its author could keep them from taking it down.
fn refusal(db: State, user_id: Str, role: Int, id: Str, found: Clue) -> Str? {
  if found.author_id == user_id or is_staff(role) { return none }
  if found.is_taken_down { return "Staff have taken this clue down." }
  if is_closed_to(db, user_id, id, found) { return closed_message }
  none
}

const closed_message = "The author has closed this clue to new solvers."

fn is_closed_to(db: State, user_id: Str, id: Str, found: Clue) -> Bool {
  found.is_closed and not db.attempts.has((id, user_id))
}

// Every clue that `user` may see, with its id, newest first.
pub fn visible_clues(db: State, user: User) -> List<(Text, Clue)> {
  claim every (id, found) in result {
    db.clues.row(id) == found and may_see(db, user.id, user.role, id)
  }

  claim every id: Text {
    if may_see(db, user.id, user.role, id) { result.any(it => it.0 == id) }
  }

  all = db.clues.all().reversed().to_list()
  prove every id: Text {
    if db.clues.row(id) is some(found) { all.has((id, found)) }
  }

  all.filter(((id, found)) => refusal(db, user.id, user.role, id, found) is none)
}

pub fn clue(db: State, user_id: Str, role: Int, id: Str) -> Clue {
  claim succeeds == may_see(db, user_id, role, id)

  found = db.clues.get(id) else fail missing_clue()
  if refusal(db, user_id, role, id, found) is some(reason) { fail calls.forbidden(reason) }
  found
}

pub fn own_clues(db: State, user: User) -> List<(Text, Clue)> {
  db.clues.all_with_key(it => it.author, user.id).map(row => (row.key(), row.value()))
}

pub fn own_clue(db: State, user_id: Str, id: Str) -> Clue {
  found = db.clues.get(id) else fail missing_clue()
  if found.author_id != user_id { fail calls.forbidden("Only a clue's author can do that.") }
  found
}

// Once someone has made a move, the clue holds their work too.
pub fn may_delete_clue(db: State, user_id: Str, id: Str) -> Bool {
  db.clues.get(id)?.author_id == user_id and db.is_untried(id)
}

fn missing_clue() -> calls.CallError {
  calls.not_found("That clue isn't here. It may have been deleted.")
}

// ## Attempts

pub fn own_attempt(db: State, user: User, id: Str) -> Attempt? { db.attempts.get((id, user.id)) }

// Whether `listed` has each attempt at this clue once, with its solver's id, and nothing else.
pub spec fn are_all_attempts(db: State, id: Str, listed: [(Text, Attempt)]) -> Bool {
  (every (solver_id, attempt) in listed { db.attempts.row((id, solver_id)) == attempt })
    and (every solver_id: Text {
      db.attempts.row((id, solver_id)) is none or listed.any(it => it.0 == solver_id)
    })
    and (every i in 1..listed.size { listed[i - 1].0 < listed[i].0 })
}

// Everyone's attempts at a clue, with their ids.
pub fn attempts_at(db: State, user: User, id: Str) -> List<(Text, Attempt)> {
  claim succeeds == (db.clues.row(id)?.author_id == user.id)
  claim if succeeds { are_all_attempts(db, id, result) }

  _ = own_clue(db, user.id, id)
  db.attempts.all().under(id).to_list().map(((key, attempt)) => (copy key.1, copy attempt))
}

// The attempt in which the caller may make a move. It's a new one if she hasn't begun.
pub fn attempt_to_continue(db: State, tx: Tx, id: Str) -> Attempt {
  found = clue(db, tx.user_id, tx.role, id)
  if found.author_id == tx.user_id { fail calls.forbidden("You can't test your own clue.") }
  if is_closed_to(db, tx.user_id, id, found) { fail calls.forbidden(closed_message) }

  attempt = db.attempts.get((id, tx.user_id))
    else Attempt { clue_id: id, step_count: found.step_count }
  match attempt.outcome {
    :trying => Attempt { ..attempt, clue_id: id }
    :solved => fail calls.forbidden("You've already solved this clue.")
    :gave_up => fail calls.forbidden("You've already given up on this clue.")
  }
}

// ## Spoilers

// The brief's rule, for the claims below. No role is let off.
pub spec fn has_earned_spoilers(db: State, user_id: Str, id: Str) -> Bool {
  db.clues.row(id)?.author_id == user_id
    or db.attempts.row((id, user_id))?.outcome is some(:solved | :gave_up)
}

// What's saved for a clue. Only a proof can call this.
pub spec fn saved_solution(db: State, id: Str) -> Solution? {
  stored = try db.solutions.row(id)
  stored.read(private_rows.read_as(stored.owner))
}

fn may_see_spoilers(db: State, user_id: Str, id: Str) -> Bool {
  db.clues.get(id)?.author_id == user_id or db.attempts.get((id, user_id))?.is_finished() == true
}

pub fn solution(db: State, user: User, id: Str) -> Solution? {
  claim (result is not none) == has_earned_spoilers(db, user.id, id)
  claim result is none or result == saved_solution(db, id)

  if may_see_spoilers(db, user.id, id) { unlock_solution(db, id) } else { none }
}

// The steps that `user` has uncovered.
pub fn hints(db: State, user: User, id: Str) -> List<Line> {
  claim result.size <= (db.attempts.row((id, user.id))?.hints else 0)

  attempt = own_attempt(db, user, id) else return []
  diagrams.hints(unlock_solution(db, id), attempt.hints)
}

// Returns her attempt as it is after this guess.
pub fn attempt_after_guess(db: State, tx: Tx, id: Str, letters: Letters) -> Attempt {
  var attempt = attempt_to_continue(db, tx, id)
  attempt.guess(letters, answers.letters_of(unlock_solution(db, id).answer))
  attempt
}

// This is private, so the functions above are the only ways to learn anything about a solution.
fn unlock_solution(db: State, id: Str) -> Solution {
  stored = db.solutions.get(id) else panic("each clue has a solution")
  stored.read(private_rows.read_as(stored.owner)) else panic("that's its owner")
}

// ## Comments

pub fn check_may_discuss(db: State, user_id: Str, role: Int, clue_id: Str) {
  _ = clue(db, user_id, role, clue_id)
  if not may_see_spoilers(db, user_id, clue_id) {
    fail calls.forbidden("Solve this clue or give up to join its comments.")
  }
}

pub data FoundComment { id: Text, writer_id: Text, result: Summary?, comment: Comment }

// A comment's writer, and what she wrote. Only a proof can call this.
spec fn saved_comment(db: State, clue_id: Str, id: Str) -> (Text, Comment)? {
  stored = try db.comments.row((clue_id, id))
  (stored.owner, try stored.read(private_rows.read_as(stored.owner)))
}

pub fn comments(db: State, user: User, clue_id: Str) -> List<FoundComment> {
  claim if succeeds {
    has_earned_spoilers(db, user.id, clue_id) and may_see(db, user.id, user.role, clue_id)
  }

  claim if has_earned_spoilers(db, user.id, clue_id)
      and db.clues.row(clue_id)?.is_taken_down == false {
    succeeds
  }

  // Finishing one clue earns her no other's comments.
  claim if succeeds {
    every found in result {
      saved_comment(db, clue_id, found.id) == (found.writer_id, found.comment)
    }
  }

  check_may_discuss(db, user.id, user.role, clue_id)
  db.comments.all().under(clue_id).map(row => {
    stored = row.value()
    FoundComment {
      id: row.key().1,
      writer_id: stored.owner,
      result: db.attempts.get((clue_id, stored.owner))?.summary(),
      comment: stored.read(private_rows.read_as(stored.owner)) else panic("that's its owner"),
    }
  })
}

pub fn may_delete_comment(
  db: State,
  user_id: Str,
  role: Int,
  clue_id: Str,
  writer_id: Str,
) -> Bool {
  user_id == writer_id or is_staff(role) or db.clues.get(clue_id)?.author_id == user_id
}

pub fn check_may_delete_comment(db: State, tx: Tx, clue_id: Str, id: Str) {
  check_may_discuss(db, tx.user_id, tx.role, clue_id)
  stored = db.comments.get((clue_id, id)) else return
  if not may_delete_comment(db, tx.user_id, tx.role, clue_id, stored.owner) {
    fail calls.forbidden("You can only delete your own comments, and those on your own clues.")
  }
}

// ## People

// Who may disable or enable `member`. Stet's accounts enforce this, and the tests compare the two.
pub fn may_manage(user_id: Str, role: Int, member: Member) -> Bool {
  is_staff(role)
    and (member.role < role
      or (member.role == role and role >= Role.admin.rank() and member.id != user_id))
}

pub fn check_may_clear(tx: Tx, member_id: Str) {
  member = tx.members.get(member_id) else fail calls.not_found("That member isn't here.")
  if not may_manage(tx.user_id, tx.role, member) {
    fail calls.forbidden("You can only clear the posts of someone whom you could enable.")
  }

  if not member.disabled {
    fail calls.forbidden("Disable this member before clearing their posts.")
  }
}
