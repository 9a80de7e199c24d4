// What staff do about a clue that shouldn't be shown. Nothing is deleted, so it can be undone.
import server/backend { Staff }
import ./access
import ./roles { Role }
import ./state { Clue, State }

export mutation set_taken_down(staff: Staff, edit db: State, id: Text, is_taken_down: Bool) {
  // Nothing that an author does can put her clue out of staff's reach.
  claim if staff.role >= Role.staff.rank() and (old db).clues.has(id) {
    succeeds and db.clues.row(id)?.is_taken_down == is_taken_down
  }

  db.clues.put(id, Clue { ..access.clue(db, staff.id, staff.role, id), is_taken_down })
}
