// What staff do about a clue that shouldn't be shown. Nothing is deleted, so it can be undone.
import server/backend { Staff }
import ./access
import ./state { Clue, State }

export mutation set_taken_down(staff: Staff, edit db: State, id: Text, is_taken_down: Bool) {
  db.clues.put(id, Clue { ..access.clue(db, staff.id, staff.role, id), is_taken_down })
}
