// What a constructor does with her clues.
import calls
import fields
import server/backend { Tx, User }
import server/private_rows { Private }
import ../share/answers
import ../share/entries { Entry, Solution, Vetted }
import ../share/recipes { Piece, Step }
import ./access
import ./attempts { StepCount }
import ./cards
import ./state { Clue, State }

// Returns the new clue's id.
export mutation post(edit db: State, edit tx: Tx, entry: Entry) -> Text {
  // What's saved is what she typed, under her name, and it's open to solvers.
  claim if succeeds {
    db.clues.row(result) is some(clue)
      and access.saved_solution(db, result) is some(solution)
      and entries.is_as_typed(entry, clue.text, solution)
      and clue.author_id == tx.user_id
      and not (clue.is_closed or clue.is_taken_down)
  }

  // The brief's rule: the recipe that she typed produces exactly the letters of her answer.
  claim if succeeds {
    access.saved_solution(db, result) is some(solution) and any pieces: List<Piece> {
      recipes.produces(solution.steps, pieces, answers.typed_letters(entry.answer))
    }
  }

  // No good clue is turned away.
  claim every steps: List<Step> {
    every pieces: List<Piece> {
      if entries.is_postable(entry, steps, pieces) { succeeds }
    }
  }

  Vetted { text, solution } = entries.vet(entry) catch complaint {
    fail calls.invalid(complaint.text())
  }

  id = tx.new_id()
  pattern = answers.pattern_of(solution.answer)
  step_count = StepCount.of(solution.steps.size) else panic("vet limits the steps")
  db.clues.insert(id, Clue { author_id: tx.user_id, text, pattern, step_count, posted_at: tx.now })
  db.solutions.insert(id, Private(id, solution))
  id
}

export mutation set_closed(edit db: State, edit tx: Tx, id: Text, is_closed: Bool) {
  db.clues.put(id, Clue { ..access.own_clue(db, tx.user_id, id), is_closed })
}

export mutation delete(edit db: State, edit tx: Tx, id: Text) {
  _ = access.own_clue(db, tx.user_id, id)
  if not access.may_delete_clue(db, tx.user_id, id) {
    fail calls.forbidden("Someone has tried this clue, so it can't be deleted. Close it instead.")
  }

  db.remove_clue_and_solution(id)
  _ = db.comments.remove_range(:under(id))
}

pub data OwnClue {
  id: Text,
  text: Text,
  answer: Text,
  rating: Int?,
  solves: Int,
  give_ups: Int,
  comments: Int,
  posted_at: Moment,
  is_closed: Bool,
  is_taken_down: Bool,
}

pub OwnClue is fields.Fields

export query mine(user: User, db: State) -> List<OwnClue> {
  access.own_clues(db, user).map(((id, clue)) => {
    card = cards.of(db, user, id, clue)
    OwnClue {
      id,
      text: card.text,
      answer: own_solution(db, user, id).answer,
      rating: card.rating,
      solves: card.solves,
      give_ups: card.results - card.solves,
      comments: db.comments.count_under(id),
      posted_at: card.posted_at,
      is_closed: card.is_closed,
      is_taken_down: card.is_taken_down,
    }
  })
}

// One of her clues as the composer holds it, to start a new one from.
export query to_rework(user: User, db: State, id: Text) -> Entry {
  clue = access.own_clue(db, user.id, id)
  entries.from_posted(clue.text, own_solution(db, user, id))
}

fn own_solution(db: State, user: User, id: Str) -> Solution {
  access.solution(db, user, id) else panic("an author may see her own solution")
}
