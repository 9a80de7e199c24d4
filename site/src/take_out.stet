// A Take out in the composer, and the whole of the rule for who chooses its place.
//
// The page chooses at first, and keeps to the likeliest place as she types. Once she picks a place,
// it stays. The page takes over again if she picks another piece, or if there are other places and
// hers is no longer among them.
import editing { Draft }
import ../../share/answers
import ../../share/entries { StepEntry }
import ../../share/recipes
import ./step_selects { PieceSelects, Place, PlaceSelect }
import ./workbench { Choice }

// A draft has to remember who is choosing, and StepEntry can't gain a field. So that's kept as a
// mark in `letters`, for which a Take out has no other use. Stored drafts have these marks, so they
// can't change. A rework has no mark, and so its place is hers.
table Chooser | mark: Str {
  page        | "unpicked"
  author      | ""
}

fn chooser_of(step: StepEntry) -> Chooser {
  if step.letters == Chooser.page.mark { :page } else { :author }
}

// Takes the later piece out of the earlier one, unless it's longer.
pub fn new_step(id: Int, earlier: Choice, later: Choice, typed_answer: Str) -> StepEntry {
  is_later_longer = later.letters.size > earlier.letters.size
  (run, whole) = if is_later_longer { (earlier, later) } else { (later, earlier) }
  after = likeliest_place(run.letters, whole.letters, typed_answer) else 0
  StepEntry { id, kind: :take_out, letters: Chooser.page.mark, inputs: [run.id, whole.id], after }
}

pub view TakeOutControls(
  edit step: Draft<StepEntry>,
  typed: StepEntry,
  name: Str,
  choices: [Choice],
  answer: Str,
) {
  live pieces = workbench.chosen_letters(typed.inputs, choices)
  live chooser = chooser_of(typed)

  fn leave_place_to(next: Chooser) { @step.letters.set(next.mark) }

  task follow_the_likeliest_place {
    restart on @pieces, answer, @chooser

    // While there's no place at all, as when a word is half typed, her pick isn't forgotten.
    [run, whole] = @pieces else return
    likeliest = likeliest_place(run, whole, answer) else return
    if @chooser is :author and places_of(run, whole).has(typed.after) { return }
    leave_place_to(:page)
    @step.after.set(likeliest)
  }

  <PieceSelects
    step={edit @step}
    typed={typed}
    name={name}
    choices={choices}
    on.pick={leave_place_to(:page)}
  />
  <PlaceSelect
    step={edit @step}
    typed={typed}
    name={name}
    places={labeled_places(@pieces)}
    on.pick={leave_place_to(:author)}
  />
}

// The first place where taking `run` out of `whole` makes the answer, or else the first of all.
fn likeliest_place(run: Str, whole: Str, typed_answer: Str) -> Int? {
  answer = answers.read_letters(typed_answer) else ""
  places = places_of(run, whole)
  places.first_where(at => whole[..at] + whole[at + run.size..] == answer) else try places.first()
}

// A piece whose step doesn't work yet has no letters, and so has no place.
fn places_of(run: Str, whole: Str) -> List<Int> {
  if run.is_empty() { [] } else { recipes.places_of(run, whole) }
}

fn labeled_places(pieces: [Text]) -> List<Place> {
  [run, whole] = pieces else return []
  places_of(run, whole).map(after => {
    (start, end) = (whole[..after], whole[after + run.size..])
    Place { after, label: "{start}({run}){end} → {start}{end}" }
  })
}
