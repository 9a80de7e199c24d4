// Edits a Take out's recipe in a generated order, and checks its place against a plain model of
// NOTES.md after each edit.
import test_tabs { BrowserTab, wait }
import server/scenarios
import ./helpers/forms { place_in }
import ./helpers/users { joined }
import ./main { play }

table Whole | letters: Str {
  banana    | "BANANA"
  cabana    | "CABANA"
  ananas    | "ANANAS"
}

table Run | letters: Str {
  a       | "A"
  ana     | "ANA"
  pan     | "PAN"
  blank   | ""
}

// The answer is what taking the run from this place would leave, or is blank if there's none.
type Nth = Int where 0 <= it <= 2

type Deed = whole(Whole) | run(Run) | answer(Nth) | pick(Nth) | clue | reload | rework
type Deeds = List<Deed> where it.size <= 10

type Model { whole: Text = "", run: Text = "", answer: Text = "", picked: Int? = none }

fn Model.places(self) -> List<Int> {
  var found = List<Int>()
  for at in 0..@whole.size {
    if not @run.is_empty() and @whole[at..].starts_with(@run) { found.push(at) }
  }

  found
}

fn Model.left_by(self, at: Int) -> Text { @whole[..at] + @whole[at + @run.size..] }

fn Model.label(self, at: Int) -> Text {
  "{@whole[..at]}({@run}){@whole[at + @run.size..]} → {@left_by(at)}"
}

fn Model.place(self) -> Int? {
  first = try @places().first()
  @picked else @places().first_where(at => @left_by(at) == @answer) else first
}

// A word is typed a letter at a time, and she may lose her place at any of them.
fn Model.type_word(edit self, is_whole: Bool, letters: Str) {
  for size in 0..=letters.size {
    if is_whole { @whole = letters[..size] } else { @run = letters[..size] }
    if @picked is some(at) and not @places().is_empty() and not @places().has(at) { @picked = none }
  }
}

fn Model.act(edit self, tab: BrowserTab, deed: Deed) {
  match deed {
    :whole(word) => {
      @type_word(true, word.letters)
      tab.type("Step 1 letters", word.letters)
    }
    :run(word) => {
      @type_word(false, word.letters)
      tab.type("Step 2 letters", word.letters)
    }
    :answer(nth) => {
      @answer = @places().get(nth).map(at => @left_by(at)) else ""
      tab.type("Answer", @answer)
    }
    :pick(nth) => {
      // A browser doesn't report a choice of what's already chosen.
      at = @places().get(nth) else return
      if at == @place() { return }
      @picked = at
      tab.type("Step 3 position", @label(at))
    }
    :clue => tab.type("Clue", "Another clue")
    :reload => {
      wait(2s)
      tab.reload()
    }
    :rework => {
      at = @place() else return
      if @left_by(at) != @answer { return }
      @picked = at
      tab.click("Post for testing")
      tab.click("Rework")
    }
  }
}

test "a take-out is at the place that she picked, or else the likeliest, in any order of typing" (
  deeds: Deeds,
) with scenarios, test_tabs {
  set_time_limit(5m)
  play(() => {
    tab = joined("ann").open_tab("/write")
    tab.type("Clue", "A clue")
    tab.click("Word")
    tab.click("Take out")

    var model = Model {}
    opening: List<Deed> = [:whole(:banana), :run(:ana)]
    for deed in opening + deeds {
      model.act(tab, deed)
      if model.place() is some(at) { expect place_in(tab) == model.label(at) }
    }
  })
}
