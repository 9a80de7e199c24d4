// What staff do about posts that shouldn't be shown.
import server/backend { Staff, Tx }
import ./access
import ./roles { Role }
import ./state { Clue, State }

// Nothing is deleted, so it can be undone.
export mutation set_taken_down(staff: Staff, edit db: State, id: Text, is_taken_down: Bool) {
  // Nothing that an author does can put her clue out of staff's reach.
  claim if staff.role >= Role.staff.rank() and (old db).clues.has(id) {
    succeeds and db.clues.row(id)?.is_taken_down == is_taken_down
  }

  db.clues.put(id, Clue { ..access.clue(db, staff.id, staff.role, id), is_taken_down })
}

// ## Clearing a member's posts

// One call clears up to this many posts. Other writers wait for it, and it has to fit in the memory
// that's left once a flood has filled the server.
const comments_per_call = 5_000
const clues_per_call = 1_000

// Deletes a disabled member's comments and her untried clues, and takes down her other clues.
// Returns whether it has finished. If not, call it again.
export mutation clear_posts(_: Staff, edit db: State, edit tx: Tx, id: Text) -> Bool {
  // It works just for staff who could enable her, and just while she's disabled.
  claim succeeds
    == ((old tx).members.get(id) is some(member)
      and member.disabled
      and tx.role >= Role.staff.rank()
      and (member.role < tx.role
        or (member.role == tx.role and tx.role >= Role.admin.rank() and member.id != tx.user_id)))

  // Each call finishes the job, or gets further with it.
  claim if succeeds and result {
    has_no_comments(db, id) and (every clue_id: Text { is_cleared(db, old db, id, clue_id) })
  }

  claim if succeeds and not result { a_post_changed(db, old db) }

  // It changes nothing else, so every result and rating stays.
  claim only_her_comments_went(db, old db, id) and only_her_clues_were_cleared(db, old db, id)
  claim identical(db, State {
    ..old db,
    clues: db.clues,
    solutions: db.solutions,
    comments: db.comments,
  })

  // The last two rule out harm, whatever `is_cleared` says. No call deletes a clue that someone has
  // tried, or leaves her comments on one that has gone.
  claim every clue_id: Text {
    if (old db).clues.has(clue_id) and not db.clues.has(clue_id) {
      not is_tried(old db, clue_id) and has_no_comments(db, id)
    }
  }

  // Nobody gains the right to an answer or a comment, or loses it while the clue is there.
  claim every user_id: Text {
    every clue_id: Text {
      access.has_earned_spoilers(db, user_id, clue_id)
          == access.has_earned_spoilers(old db, user_id, clue_id)
        or (user_id == id and not db.clues.has(clue_id) and (old db).clues.has(clue_id))
    }
  }

  access.check_may_clear(tx, id)

  // Only she can have commented on her untried clues, so in this order they have no comments left.
  delete_comments(edit db, id, comments_per_call) and clear_clues(edit db, id, clues_per_call)
}

// Returns whether that was all of them.
fn delete_comments(edit db: State, member_id: Str, limit: Size) -> Bool {
  claim if result {
    has_no_comments(db, member_id)
  } else {
    limit == 0 or a_post_changed(db, old db)
  }

  claim only_her_comments_went(db, old db, member_id)
  claim identical(db, State { ..old db, comments: db.comments })

  keys = db.comments.all_by(it => it.writer_and_clue).under(member_id).keys()
  for done, key in keys {
    invariant only_her_comments_went(db, old db, member_id)
    invariant every i in 0..done { db.comments.row(keys[i]) is none }

    if done == limit { return false }
    db.comments.remove(key)
  }

  true
}

// Returns whether that was all of them.
fn clear_clues(edit db: State, member_id: Str, limit: Size) -> Bool {
  claim if result {
    every id: Text { is_cleared(db, old db, member_id, id) }
  } else {
    limit == 0 or a_post_changed(db, old db)
  }

  claim only_her_clues_were_cleared(db, old db, member_id)
  claim identical(db, State { ..old db, clues: db.clues, solutions: db.solutions })

  var cleared = 0
  ids = db.clues.all_with_key(it => it.author, member_id).keys()
  for done, id in ids {
    invariant only_her_clues_were_cleared(db, old db, member_id)
    invariant cleared == 0 or a_post_changed(db, old db)
    invariant every i in 0..done { is_cleared(db, old db, member_id, ids[i]) }

    clue = db.clues.get(id) else panic("the index found it")
    is_untried = db.is_untried(id)
    if clue.is_taken_down and not is_untried { continue }
    if cleared == limit { return false }
    if is_untried {
      db.remove_clue_and_solution(id)
    } else {
      db.clues.put(id, Clue { ..clue, is_taken_down: true })
    }

    prove is_cleared(db, old db, member_id, id)
    cleared += 1
  }

  true
}

// ## What the claims mean

// Whether a clue is as clearing this member should leave it. Anyone else's is untouched. Hers is
// taken down if someone has tried it, and otherwise has gone, along with its solution.
spec fn is_cleared(db: State, before: State, member_id: Str, id: Str) -> Bool {
  match before.clues.row(id) {
    some(clue) if clue.author_id == member_id => if is_tried(before, id) {
      db.clues.row(id) == Clue { ..clue, is_taken_down: true }
        and identical(db.solutions.row(id), before.solutions.row(id))
    } else {
      not db.clues.has(id) and not db.solutions.has(id)
    }
    else => is_untouched(db, before, id)
  }
}

spec fn is_tried(db: State, clue_id: Str) -> Bool {
  any solver_id: Text { db.attempts.row((clue_id, solver_id)) is not none }
}

spec fn is_untouched(db: State, before: State, id: Str) -> Bool {
  identical(db.clues.row(id), before.clues.row(id))
    and identical(db.solutions.row(id), before.solutions.row(id))
}

spec fn only_her_clues_were_cleared(db: State, before: State, member_id: Str) -> Bool {
  every id: Text {
    is_untouched(db, before, id) or is_cleared(db, before, member_id, id)
  }
}

spec fn has_no_comments(db: State, member_id: Str) -> Bool {
  every key: (Text, Text) { db.comments.row(key)?.owner != member_id }
}

spec fn only_her_comments_went(db: State, before: State, member_id: Str) -> Bool {
  every key: (Text, Text) {
    identical(db.comments.row(key), before.comments.row(key))
      or (db.comments.row(key) is none and before.comments.row(key)?.owner == member_id)
  }
}

spec fn a_post_changed(db: State, before: State) -> Bool {
  (any key: (Text, Text) {
    before.comments.row(key) is not none and db.comments.row(key) is none
  }) or (any id: Text { db.clues.row(id) != before.clues.row(id) })
}
