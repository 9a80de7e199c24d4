// The talk about a clue, between its author and those who have finished it.
import calls
import server/backend { Tx, User }
import server/private_rows { Private }
import ./access
import ./account
import ./attempts { Summary }
import ./roles { Role }
import ./state { CommentText, State }

// For one writer on one clue. Comments that were saved before there was a limit may be over it.
const max_comments = 50

// `result` is how the writer did on the clue, or none if it's her own.
pub data Comment {
  key id: Text,
  writer: Text,
  result: Summary?,
  text: Text,
  written_at: Moment,
  may_delete: Bool,
}

// Gives the oldest first.
export query list(user: User, db: State, clue_id: Text) -> List<Comment> {
  access.comments(db, user, clue_id).map(found => Comment {
    id: found.id,
    writer: account.name_of(db, found.writer_id),
    result: found.result,
    text: found.comment.text,
    written_at: found.comment.written_at,
    may_delete: access.may_delete_comment(db, user.id, user.role, clue_id, found.writer_id),
  })
}

export mutation add(edit db: State, edit tx: Tx, clue_id: Text, text: CommentText) {
  claim succeeds
    == (access.may_see(old db, tx.user_id, tx.role, clue_id)
      and access.has_earned_spoilers(old db, tx.user_id, clue_id)
      and (old db).count_comments(tx.user_id, clue_id) < 50)

  access.check_may_discuss(db, tx.user_id, tx.role, clue_id)
  if db.count_comments(tx.user_id, clue_id) >= max_comments {
    fail calls.invalid(
      "You can have at most {max_comments} comments on one clue. Delete some to make room."
    )
  }

  comment = state.Comment { text, written_at: tx.now }
  db.comments.insert((clue_id, tx.new_id()), Private(tx.user_id, comment))
}

// A comment never changes, so its id says all that the user saw. One that has gone is no error.
export mutation delete(edit db: State, edit tx: Tx, clue_id: Text, id: Text) {
  claim succeeds
    == (access.may_see(old db, tx.user_id, tx.role, clue_id)
      and access.has_earned_spoilers(old db, tx.user_id, clue_id)
      and (if (old db).comments.row((clue_id, id)) is some(comment) {
        comment.owner == tx.user_id
          or (old db).clues.row(clue_id)?.author_id == tx.user_id
          or tx.role >= Role.staff.rank()
      }))

  // Every comment has someone who can remove it without finishing the clue, and no result changes.
  claim if (old db).clues.row(clue_id)?.author_id == tx.user_id { succeeds }
  claim identical(db, State { ..old db, comments: db.comments })

  claim if succeeds { db.comments.row((clue_id, id)) is none }
  claim db.comments.differs_only_at(old db.comments, (clue_id, id))

  access.check_may_delete_comment(db, tx, clue_id, id)
  db.comments.remove((clue_id, id))
}
