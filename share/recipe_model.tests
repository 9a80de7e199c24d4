// Builds generated recipes with a plain model of NOTES.md, and compares what the app makes of them.
// The words have only A and B, so runs overlap, and pieces, marks and cues often spell the answer.
import ./diagrams { Line }
import ./entries { Entry, Kind, StepEntry }

type Small = Int where 0 <= it < 60
type ClueWord = List<Bool> where 1 <= it.size <= 4
type ClueWords = List<ClueWord> where 1 <= it.size <= 5
data Wish { kind: Kind, x: Small, y: Small }
type Wishes = List<Wish> where it.size <= 9

// A letter, with the number of its Quote, the index of its word and its place in the clue.
data Tile { letter: u8, origin: Int, word: Int, at: Int }

data Made { tiles: List<Tile>, struck: List<Tile> = [] }

data Model {
  clue: List<Tile>,
  steps: List<StepEntry> = [],
  made: List<Made> = [],
  loose: List<Int> = [],
}

const names: List<Text> = ["first", "last", "outer", "middle", "odd", "even"]

fn spell(tiles: [Tile]) -> Text { tiles.map(tile => tile.letter).utf8_lossy() }

// Whether a letter with this many on each side of it is one of those named.
fn is_named(name: Str, before: Int, after: Int) -> Bool {
  match name {
    "first" => before == 0
    "last" => after == 0
    "outer" => before == 0 or after == 0
    "middle" => (before - after).abs() <= 1
    "odd" => before % 2 == 0
    else => before % 2 == 1
  }
}

// Adds a step that uses up the last `count` loose pieces, unless it would make no letters.
fn Model.add(edit self, step: StepEntry, count: Int, made: Made) {
  if made.tiles.is_empty() { return }
  (id, rest) = (@steps.size, @loose.size - count)
  @steps.push(StepEntry { ..step, id, inputs: @loose[rest..].reversed() })
  @made.push(made)
  @loose.truncate(rest)
  @loose.push(id)
}

fn Model.quote(edit self, words: [Text], wish: Wish) {
  start = wish.x % words.size
  wanted = words[start..min(words.size, start + 1 + wish.y % 3)]
  var from = 0
  while words[from..from + wanted.size] != wanted { from += 1 }
  to = from + wanted.size
  origin = @steps.count(step => step.kind is :quote)
  tiles = @clue.filter(tile => from <= tile.word < to).map(tile => Tile { ..tile, origin })
  @add(StepEntry { id: 0, kind: :quote, cue: words[from..to].join(", ") }, 0, Made { tiles })
}

fn Model.play(edit self, wish: Wish, cue: Str) {
  top = copy @made[@loose.last() else return].tiles
  var step = StepEntry { id: 0, kind: wish.kind, cue }, made = Made { tiles: [] }, count = 1
  match wish.kind {
    :pick => {
      step.letters = names[wish.y / 10]
      for tile in top {
        among = top.filter(it => it.word == tile.word or step.letters is "odd" | "even")
        if is_named(
          step.letters,
          among.count(it => it.at < tile.at),
          among.count(it => it.at > tile.at),
        ) {
          made.tiles.push(tile)
        }
      }
    }
    :hidden => {
      var runs = List<List<Tile>>()
      for start in 0..top.size {
        for end in start + 1..=top.size {
          run = top[start..end]
          if run.size < top.size and top.all(tile => run.any(it => it.word == tile.word)) {
            runs.push(run)
          }
        }
      }

      if runs.is_empty() { return }
      step.letters = spell(runs[wish.y / 3 % runs.size])
      made.tiles =
        runs.first_where(run => spell(run) == step.letters) else panic("it's one of them")
    }
    :trim => {
      step.letters = names[wish.y % 4]
      for i, tile in top {
        if is_named(step.letters, i, top.size - 1 - i) {
          made.struck.push(tile)
        } else {
          made.tiles.push(tile)
        }
      }
    }
    :take_out if @loose.size >= 2 => {
      whole = @made[@loose[@loose.size - 2]].tiles
      places = List
        .filled_by(whole.size, i => Int(i))
        .filter(i => spell(whole[i..]).starts_with(spell(top)))
      if places.is_empty() { return }
      (step.after, count) = (places[wish.y / 3 % places.size], 2)
      for i, tile in whole {
        if step.after <= i < step.after + top.size {
          made.struck.push(tile)
        } else {
          made.tiles.push(tile)
        }
      }
    }
    :join if @loose.size >= 2 =>
      (made.tiles, count) = (@loose.reversed().flat_map(id => @made[id].tiles), @loose.size)
    :reverse => made.tiles = top.reversed()
    else => {}
  }

  @add(step, count, made)
}

fn model_of(words: [Text], wishes: [Wish]) -> Model {
  var model = Model { clue: [] }
  for word, text in words {
    for letter in text.bytes {
      model.clue.push(Tile { letter, origin: 0, word, at: model.clue.size })
    }
  }

  for wish in wishes {
    if model.loose.is_empty() or wish.kind is :quote | :pick | :hidden | :take_out {
      model.quote(words, wish)
    }

    model.play(wish, words[wish.y % words.size])
  }

  model.play(Wish { kind: :join, x: 0, y: 0 }, words.join(", "))
  model
}

fn Model.check_lines(self, lines: [Line]) {
  for i, line in lines {
    Made { tiles, struck } = @made[i]
    expect line.letters == spell(tiles) and line.origins == tiles.map(it => it.origin)
    expect line.struck.map(it => (it.letter, it.origin)) == struck.map(it => (it.letter, it.origin))
    expect line.picked.map(it => (it.letter, it.at))
      == tiles.filter(_ => line.kind is :pick | :hidden).map(it => (it.letter, it.at))
  }
}

// Each hint has all of its line's marks, or none if they would show the answer. It has its step's
// cue, unless that spells the answer.
fn Model.check_hints(self, hints: [Line], lines: [Line], answer: Str) {
  var marked = Set<Int>()
  for i, hint in hints {
    would_mark =
      @clue.filter(tile => marked.has(tile.at) or lines[i].picked.any(it => it.at == tile.at))
    seen = [spell(@made[i].tiles), spell(@made[i].struck), spell(would_mark)]
      + @steps[i].inputs.map(id => spell(@made[id].tiles))
    cue = if @steps[i].cue.replace(", ", "") == answer { "" } else { @steps[i].cue }
    expect hint.cue == cue
    if seen.has(answer) {
      expect hint.struck.is_empty() and hint.picked.is_empty()
    } else {
      expect hint == Line { ..lines[i], cue }
    }

    for picked in hint.picked { marked.add(picked.at) }
  }
}

test "a recipe's pieces, colors, marks and hints agree with a plain model" (
  drawn: ClueWords,
  wishes: Wishes,
) {
  words = drawn.map(word => word.map(is_a => Text(if is_a { "A" } else { "B" })).join(""))
  for count in 1..=wishes.size {
    model = model_of(words, wishes[..count])
    answer = spell(model.made[model.made.size - 1].tiles)
    entry = Entry { text: words.join(", "), answer, steps: model.steps }
    quotes_the_answer =
      model.steps.any(it => it.kind is :quote and spell(model.made[it.id].tiles) == answer)
    if quotes_the_answer or answer.size > 50 {
      expect entries.vet(entry) fails _
      continue
    }

    posted = entries.vet(entry)
    lines = diagrams.of_solution(posted.solution)
    model.check_lines(lines)
    model.check_hints(diagrams.hints(posted.solution, lines.size), lines, answer)
    expect entries.vet(entries.from_posted(posted.text, posted.solution)) == posted
  }
}
