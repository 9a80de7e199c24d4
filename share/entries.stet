// A clue as its constructor types it, and the checks that turn that into one that can be posted.
import unicode
import ./answers { Answer, Letters, max_letters }
import ./cues
import ./enumerations
import ./faults
import ./parts { Part }
import ./quotes
import ./recipes { Fault, Move, Piece, Step }
import ./subsequences { is_subsequence }

pub const max_steps = 20
const max_clue_size = 200

// No form or route takes these types, so `vet` has the messages for a text that doesn't fit.
pub type ClueText = Text where not it.is_blank() and it.char_count() <= max_clue_size
pub type Note = Text where it.char_count() <= 500

// The part of a clue that's hidden from a solver. `definition` is the words of the clue that mean
// the answer, or "". Only a recipe that makes the answer's letters can be put in one.
pub data Solution { answer: Answer, steps: List<Step>, definition: Text = "", note: Note = "" }
  where recipes.is_sound(steps, answers.letters_of(answer))

pub type Kind = word | quote | join | scramble | reverse | insert | pick | hidden | trim | take_out

pub table kind_of(move: Move) -> Kind {
  :word(_)     => :word
  :join        => :join
  :scramble(_) => :scramble
  :reverse     => :reverse
  :insert(_)   => :insert
  :trim(_)     => :trim
  :take_out(_) => :take_out
  :quote(_)    => :quote
  :pick(_)     => :pick
  :hidden(_)   => :hidden
}

// A word brings in letters, and has a color of its own. Every other step is wordplay.
pub fn Kind.is_word(self) -> Bool { self is :word | :quote }

// Which letters a move names, such as "first", or else "".
pub fn which_letters(move: Move) -> Text {
  match move {
    :pick(which) => which.label()
    :trim(part) => part.name
    else => ""
  }
}

// `inputs` are the ids of earlier steps. Only a Put inside or a Take out has `after`. A Quote's
// words are its `cue`.
//
// Drafts on people's devices hold these, and can't be put back if a field is added or changed. So
// `letters` serves several kinds:
// - a Word, Scramble or Hidden has the letters that she typed
// - a Pick or Trim has the name of a part, such as "first"
// - a Take out has a mark that only site/src/take_out.stet reads or writes.
pub data StepEntry {
  key id: Int,
  kind: Kind,
  letters: Text = "",
  inputs: List<Int> = [],
  after: Int = 1,
  cue: Text = "",
}

pub data Entry {
  text: Text = "",
  answer: Text = "",
  definition: Text = "",
  note: Text = "",
  steps: List<StepEntry> = [],
}

// The clue, without an enumeration such as "(3,5)" at its end. Constructors type one out of habit,
// but the app adds its own from the answer.
pub fn Entry.words(self) -> Text { enumerations.split_off(@text, max_clue_size).0 }

// The enumeration that she typed and her answer's own, if she has an answer and they differ.
pub fn Entry.mismatched_enumerations(self) -> (Text, Text)? {
  dropped = try enumerations.split_off(@text, max_clue_size).1
  pattern = answers.pattern_of(try answers.read_answer(@answer))
  if dropped.pattern == pattern { none } else { (dropped.text, enumerations.of_pattern(pattern)) }
}

// Why an entry can't be posted, with the index of the step that's at fault, if one is.
pub data Complaint { message: Text, step: Size? = none }

pub fn Complaint.text(self) -> Text {
  if @step is some(index) { "Step {index + 1}: {@message}" } else { @message }
}

pub data Vetted { text: ClueText, solution: Solution }

// Whether `step` is the one that was typed at `index`. An id stands for the first step that has it.
spec fn is_typed_step(entry: Entry, index: Int, step: Step) -> Bool {
  typed = entry.steps.get(index) else return false
  kind_of(step.move) == typed.kind
    and (if step.move is :word(letters) | :scramble(letters) | :hidden(letters) {
      answers.read_letters(typed.letters) == letters
    })
    and (if step.move is :insert(after) | :take_out(after) { after == typed.after })
    and (if step.move is :pick(_) | :trim(_) { which_letters(step.move) == typed.letters })
    and (if step.move is :quote(quote) {
      quotes.read(entry.words(), typed.cue) returns found
        and found == (quote, step.cue)
        and entry.words().contains(step.cue)
        and quote.spelling() == answers.typed_letters(step.cue)
        and quote.spelling() != answers.typed_letters(entry.answer)
    } else {
      cues.read(entry.words(), typed.cue) == step.cue
    })
    and step.inputs.size == typed.inputs.size
    and (every i, input in step.inputs {
      entry.steps[..index].find_where(it => it.id == typed.inputs[i]) is some(at) and at == input
    })
}

spec fn is_typed_recipe(entry: Entry, steps: [Step]) -> Bool {
  steps.size == entry.steps.size and (every i, step in steps { is_typed_step(entry, i, step) })
}

// Whether this clue and its solution are what was typed, once that has been tidied.
pub spec fn is_as_typed(entry: Entry, text: Str, solution: Solution) -> Bool {
  text == entry.words()
    and answers.read_answer(entry.answer) == solution.answer
    and answers.letters_of(solution.answer) == answers.typed_letters(entry.answer)
    and is_typed_recipe(entry, solution.steps)
    and cues.read(text, entry.definition) == solution.definition
    and solution.note == unicode.trim(entry.note)
}

// Whether these letters are among those of some stretch of the clue, in the same order.
spec fn are_in_clue(letters: [u8], clue: Str) -> Bool {
  any stretch: Text {
    clue.contains(stretch) and is_subsequence(letters, answers.typed_letters(stretch))
  }
}

// Every letter that a Quote, Pick or Hidden gives is in the posted clue, in that order.
pub proof fn letters_are_in_clue(
  entry: Entry,
  text: Str,
  solution: Solution,
  pieces: [Piece],
  index: Int,
) {
  require is_as_typed(entry, text, solution) and recipes.yields(solution.steps, pieces)
  require solution.steps.get(index)?.move is some(:quote(_) | :pick(_) | :hidden(_))
  claim are_in_clue(pieces[index], text)

  step = solution.steps[index]
  if step.move is :quote(_) {
    subsequences.of_run(pieces[index], 0, pieces[index].size)
  } else {
    recipes.picked_from_quote(solution.steps, pieces, index)
  }
}

// Whether each field is within the limits in NOTES.md, and `steps` is the typed recipe, and is
// good.
pub spec fn is_postable(entry: Entry, steps: [Step], pieces: [Piece]) -> Bool {
  not entry.words().is_blank()
    and entry.words().char_count() <= 200
    and answers.read_answer(entry.answer) is not none
    and cues.read(entry.words(), entry.definition) is not none
    and unicode.trim(entry.note).char_count() <= 500
    and steps.size <= 20
    and is_typed_recipe(entry, steps)
    and recipes.is_good(steps, pieces, answers.typed_letters(entry.answer))
}

pub fn vet(entry: Entry) -> Vetted fails Complaint {
  claim if succeeds { is_as_typed(entry, result.text, result.solution) }
  claim if succeeds {
    any pieces: List<Piece> { is_postable(entry, result.solution.steps, pieces) }
  }

  claim every good: List<Step> {
    every pieces: List<Piece> {
      if is_postable(entry, good, pieces) { succeeds }
    }
  }

  text = ClueText.of(entry.words())
    else fail Complaint { message: "Write a clue of up to 200 characters." }
  answer = answers.read_answer(entry.answer)
    else fail Complaint { message: "Give an answer of 1 to {max_letters} letters, from A to Z." }
  definition = cues.read(text, entry.definition)
    else fail Complaint { message: "The definition has to be words from the clue." }
  note = Note.of(unicode.trim(entry.note))
    else fail Complaint { message: "Keep your note to 500 characters." }

  if entry.steps.size > max_steps {
    fail Complaint { message: "A recipe can have up to {max_steps} steps." }
  }

  var steps = List<Step>()
  for index in 0..entry.steps.size {
    invariant steps.size == index and (every i, step in steps { is_typed_step(entry, i, step) })

    // Reading is exact, so a good recipe that was typed is the one that gets checked.
    invariant every good: List<Step> {
      if is_typed_recipe(entry, good) { steps == good[..index] }
    }

    steps.push(read_step(entry, index))
  }

  letters = answers.letters_of(answer)
  _ = recipes.check(steps, letters) catch fault { fail complaint_about(fault, letters) }
  Vetted { text, solution: Solution { answer, steps, definition, note } }
}

pub fn complaint_about(fault: Fault, answer: [u8]) -> Complaint {
  Complaint {
    message: faults.explain(fault.problem, answer),
    step: if fault.problem is :no_wordplay { none } else { fault.step },
  }
}

pub fn read_step(entry: Entry, index: Size) -> Step fails Complaint {
  claim if succeeds { is_typed_step(entry, index, result) }
  claim every step: Step {
    if is_typed_step(entry, index, step) { succeeds and result == step }
  }

  typed = entry.steps[index]
  (move, cue) = read_move_and_cue(entry, typed) catch complaint {
    fail Complaint { ..complaint, step: index }
  }

  inputs = typed.inputs.filter_map(id => entry.steps[..index].find_where(it => it.id == id))
  if inputs.size < typed.inputs.size {
    fail complaint_about(Fault { step: index, problem: :no_such_piece }, [])
  }

  Step { move, inputs: inputs.map(input => Int(input)), cue }
}

fn read_move_and_cue(entry: Entry, typed: StepEntry) -> (Move, Text) fails Complaint {
  move: Move = match typed.kind {
    :word => :word(read_letters(typed.letters))
    :quote => return read_quote(entry, typed.cue)
    :join => :join
    :scramble => :scramble(read_letters(typed.letters))
    :reverse => :reverse
    :insert => :insert(typed.after)
    :trim => :trim(Part.from_name(typed.letters)
      else fail Complaint { message: "Choose the first, last, outer or middle letters." })
    :take_out => :take_out(typed.after)
    :hidden => :hidden(read_letters(typed.letters))
    :pick => :pick(parts.picks.first_where(it => it.label() == typed.letters)
      else fail Complaint { message: "Choose which letters to keep." })
  }

  cue = cues.read(entry.words(), typed.cue)
    else fail Complaint { message: "The cue has to be words from the clue." }
  (move, cue)
}

fn read_letters(typed: Str) -> Letters fails Complaint {
  answers.read_letters(typed)
    else fail Complaint { message: "Enter 1 to {max_letters} letters, from A to Z." }
}

fn read_quote(entry: Entry, typed: Str) -> (Move, Text) fails Complaint {
  (quote, cue) = quotes.read(entry.words(), typed) catch flaw {
    fail Complaint { message: flaw.message }
  }

  if quote.letters() == answers.letters_in(entry.answer) {
    fail Complaint { message: "A Quote can't spell the answer itself." }
  }

  (:quote(quote), cue)
}

// The entry that would post this clue again.
pub fn from_posted(text: Str, solution: Solution) -> Entry {
  Solution { answer, steps, definition, note } = solution
  var entry = Entry { text, answer, definition, note }

  // If the clue ends in something like an enumeration, the real one follows, to be dropped instead.
  if entry.words() != text {
    entry.text.add(" {enumerations.of_pattern(answers.pattern_of(answer))}")
  }

  for index, step in steps {
    entry.steps.push(StepEntry {
      id: index + 1,
      kind: kind_of(step.move),
      letters: if step.move is :word(letters) | :scramble(letters) | :hidden(letters) {
        letters
      } else {
        which_letters(step.move)
      },
      inputs: step.inputs.map(input => input + 1),
      after: if step.move is :insert(after) | :take_out(after) { after } else { 1 },
      cue: step.cue,
    })
  }

  entry
}
