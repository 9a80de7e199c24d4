// What a constructor does with her clues.
import calls
import server/backend { Tx }
import server/private_rows { Private }
import ../share/answers
import ../share/entries { Entry, Vetted }
import ./attempts { StepCount }
import ./state { Clue, State }

// Returns the new clue's id.
export mutation post(edit db: State, edit tx: Tx, entry: Entry) -> Text {
  Vetted { text, solution } = entries.vet(entry) catch complaint {
    fail calls.invalid(complaint.text())
  }

  id = tx.new_id()
  pattern = answers.pattern_of(solution.answer)
  step_count = StepCount.of(solution.steps.size) else panic("vet limits the steps")
  db.clues.insert(id, Clue { author_id: tx.user_id, text, pattern, step_count, posted_at: tx.now })
  db.solutions.insert(id, Private(id, solution))
  id
}
