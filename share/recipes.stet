// A recipe is a list of steps. Each makes a piece, either from a fresh word or by using up pieces
// that earlier steps made, and the last piece has to be the answer. The page runs this as a
// constructor types, and the server runs it again before it saves her clue.
import ./answers { Letters }
import ./parts { Part, Pick }
import ./quotes { Quote }
import ./subsequences { is_subsequence }

pub type Piece = List<u8>

pub type Move =
  | word(Letters)
  | join
  | scramble(Letters)  // into this order
  | reverse
  | insert(after: Int)  // the first input goes inside the second, after this many of its letters
  | trim(Part)
  | take_out(after: Int)  // the first input leaves the second, after this many of its letters
  | quote(Quote)
  | pick(Pick)
  | hidden(Letters)

// `inputs` are the indexes of the steps whose pieces this one uses. `cue` is the part of the clue
// that signals it, or "".
pub data Step { move: Move, inputs: List<Int> = [], cue: Text = "" }

pub type Problem =
  | wrong_input_count
  | no_such_piece
  | used_twice(index: Int)
  | other_letters(from: Piece, into: Piece)
  | not_scrambled
  | not_inside(outer: Piece)
  | not_a_run(run: Piece, whole: Piece)
  | not_at_that_place(run: Piece, whole: Piece)
  | not_a_quote
  | misses_a_word(run: Piece)
  | not_hidden
  | no_letters
  | no_wordplay
  | left_over
  | not_the_answer(made: Piece)

// What's wrong with a recipe, and the index of the step where it shows.
pub data Fault { step: Size, problem: Problem }

// The Quote that's this step's first input, or none if that's any other piece.
pub fn quote_used(steps: [Step], step: Step) -> Quote? {
  input = try steps.get(try step.inputs.first())
  if input.move is :quote(quote) { quote } else { none }
}

// ## What a recipe means

// Whether `move` turns these inputs into `made`. `source` is the first input, if that's a Quote.
spec fn makes(move: Move, inputs: [Piece], source: Quote?, made: [u8]) -> Bool {
  match move {
    :word(letters) => inputs.is_empty() and made == letters.bytes
    :join => inputs.size >= 2 and made == inputs.flat_map(piece => piece)
    :scramble(letters) =>
      inputs.size == 1 and made == letters.bytes and is_permutation(made, inputs[0])
    :reverse => inputs.size == 1 and made == inputs[0].reversed()
    :insert(after) => inputs.size == 2
      and 0 < after < inputs[1].size
      and made == inputs[1][..after] + inputs[0] + inputs[1][after..]
    :trim(part) => inputs.size == 1 and made.size > 0 and parts.is_trimmed(part, inputs[0], made)
    :take_out(after) => inputs.size == 2
      and made.size > 0
      and 0 <= after <= made.size
      and inputs[1] == made[..after] + inputs[0] + made[after..]
    :quote(quote) => inputs.is_empty() and made.size > 0 and made == quote.spelling()
    :pick(which) => inputs.size == 1
      and made.size > 0
      and source is some(quote)
      and parts.is_picked(which, quote.words, made)
    :hidden(letters) => inputs.size == 1
      and made == letters.bytes
      and source is some(quote)
      and (any at: Int { quote.hides_at(made, at) })
  }
}

// Whether the step at `index` makes its piece, and makes it from earlier ones.
spec fn follows(steps: [Step], pieces: [Piece], index: Int) -> Bool {
  step = steps.get(index) else return false
  0 <= index < pieces.size
    and step.inputs.all(input => 0 <= input < index)
    and makes(
      step.move,
      step.inputs.map(input => pieces[input]),
      quote_used(steps, step),
      pieces[index],
    )
}

// Whether the steps make these pieces, one each.
pub spec fn yields(steps: [Step], pieces: [Piece]) -> Bool {
  pieces.size == steps.size and (every i in 0..steps.size { follows(steps, pieces, i) })
}

// Whether the steps make these pieces, of which the last is the answer.
pub spec fn produces(steps: [Step], pieces: [Piece], answer: [u8]) -> Bool {
  yields(steps, pieces) and pieces.last() == answer
}

// How many times these steps use the piece at `index`.
spec fn uses(steps: [Step], index: Int) -> Int { steps.sum(step => step.inputs.count_of(index)) }

spec fn is_idle_scramble(move: Move, inputs: [Piece]) -> Bool {
  move is :scramble(letters) and inputs.first() == letters.bytes
}

// Whether the steps make these pieces without using one twice, and each scramble moves a letter.
spec fn is_workable(steps: [Step], pieces: [Piece]) -> Bool {
  yields(steps, pieces)
    and (every i in 0..steps.size { uses(steps, i) <= 1 })
    and (every step in steps {
      not is_idle_scramble(step.move, step.inputs.map(input => pieces[input]))
    })
}

// All that NOTES.md asks of a recipe. It has wordplay, and every piece but the last is used once.
pub spec fn is_good(steps: [Step], pieces: [Piece], answer: [u8]) -> Bool {
  steps.size >= 2
    and produces(steps, pieces, answer)
    and is_workable(steps, pieces)
    and (every i in 0..steps.size - 1 { uses(steps, i) == 1 })
}

// A step's piece is settled by the steps up to it, whatever comes later.
pub proof fn pieces_are_settled(steps: [Step], pieces: [Piece], count: Int, first: [Piece]) {
  require 0 <= count <= steps.size and yields(steps, pieces) and yields(steps[..count], first)
  claim first == pieces[..count]
  decreases count

  if count > 0 {
    pieces_are_settled(steps, pieces, count - 1, first[..count - 1])
  }
}

// Every piece is made of the letters A to Z.
pub proof fn pieces_are_letters(steps: [Step], pieces: [Piece]) {
  require yields(steps, pieces)
  claim every piece in pieces { piece.all(byte => 'A' <= byte <= 'Z') }

  if steps.size > 0 {
    last = steps.size - 1
    pieces_are_letters(steps[..last], pieces[..last])
    if steps[last].move is :pick(_) and quote_used(steps, steps[last]) is some(quote) {
      picked_from_quote(steps, pieces, last)
      subsequences.adds_no_letter(pieces[last], quote.spelling())
    }
  }
}

// How many of this letter a move brings in from outside.
spec fn brought(move: Move, letter: u8) -> Int {
  match move {
    :word(letters) => letters.bytes.count_of(letter)
    :quote(quote) => quote.spelling().count_of(letter)
    else => 0
  }
}

spec fn may_lose_letters(move: Move) -> Bool {
  move is :pick(_) | :hidden(_) | :trim(_) | :take_out(_)
}

// Whether these steps could leave `count` of this letter. That's as many as their words brought in,
// or fewer if one of them may lose some.
spec fn could_leave(steps: [Step], letter: u8, count: Int) -> Bool {
  total = steps.sum(step => brought(step.move, letter))
  count == total or (count < total and steps.any(step => may_lose_letters(step.move)))
}

spec fn held(pieces: [Piece], letter: u8) -> Int { pieces.sum(piece => piece.count_of(letter)) }

// What one step may do to the count of each letter that it's given.
spec fn keeps_count(move: Move, inputs: [Piece], made: [u8]) -> Bool {
  every letter: u8 {
    given = held(inputs, letter) + brought(move, letter)
    if may_lose_letters(move) {
      made.count_of(letter) <= given
    } else {
      made.count_of(letter) == given
    }
  }
}

// No step gains a letter, and only a Pick, Hidden, Trim or Take out loses any.
pub proof fn moves_keep_count(move: Move, inputs: [Piece], source: Quote?, made: [u8]) {
  require makes(move, inputs, source, made)
  require if source is some(quote) { inputs.first() == quote.spelling() }
  claim keeps_count(move, inputs, made)

  if move is :pick(_) | :hidden(_) and source is some(quote) {
    quotes_keep_order(move, inputs, quote, made)
    subsequences.adds_no_letter(made, quote.spelling())
  }

  if move is :join { join_keeps_count(inputs) }
}

proof fn join_keeps_count(pieces: [Piece]) {
  claim every letter: u8 {
    pieces.flat_map(piece => piece).count_of(letter) == held(pieces, letter)
  }

  if pieces.size > 0 { join_keeps_count(pieces[..pieces.size - 1]) }
}

proof fn quotes_keep_order(move: Move, inputs: [Piece], quote: Quote, made: [u8]) {
  require move is :pick(_) | :hidden(_) and makes(move, inputs, quote, made)
  claim is_subsequence(made, quote.spelling())

  if move is :pick(which) {
    parts.picks_keep_order(which, quote.words, made)
  } else {
    prove every at: Int {
      if quote.hides_at(made, at) { is_subsequence(made, quote.spelling()) }
    } by {
      subsequences.of_run(quote.spelling(), at, at + made.size)
    }
  }
}

// A Pick or a Hidden gives letters of its Quote, in their order.
pub proof fn picked_from_quote(steps: [Step], pieces: [Piece], index: Int) {
  require yields(steps, pieces) and steps.get(index)?.move is some(:pick(_) | :hidden(_))
  claim quote_used(steps, steps[index]) is some(quote)
    and is_subsequence(pieces[index], quote.spelling())

  step = steps[index]
  if quote_used(steps, step) is some(quote) {
    quotes_keep_order(step.move, step.inputs.map(input => pieces[input]), quote, pieces[index])
  }
}

// ## Working one out

// Returns each step's piece, if the recipe makes exactly these letters and leaves nothing over.
pub fn check(steps: [Step], answer: [u8]) -> List<Piece> fails Fault {
  claim if succeeds { is_good(steps, result, answer) }
  claim every pieces: List<Piece> {
    if is_good(steps, pieces, answer) { succeeds }
  }

  // No letter comes from nowhere, and none goes missing without a step that's meant to lose some.
  claim if succeeds {
    every letter: u8 { could_leave(steps, letter, answer.count_of(letter)) }
  }

  if steps.size < 2 { fail Fault { step: 0, problem: :no_wordplay } }
  Bench { pieces, loose } = work_out(steps)
  last = steps.size - 1
  if loose[..last].find_where(piece => not piece.is_empty()) is some(unused) {
    fail Fault { step: unused, problem: :left_over }
  }

  if pieces[last] != answer {
    fail Fault { step: last, problem: :not_the_answer(pieces[last]) }
  }

  pieces
}

pub fn is_sound(steps: [Step], answer: [u8]) -> Bool {
  claim if result {
    any pieces: List<Piece> { is_good(steps, pieces, answer) }
  }

  claim every pieces: List<Piece> {
    if is_good(steps, pieces, answer) { result }
  }

  made = check(steps, answer) catch _ { return false }
  prove is_good(steps, made, answer)
  true
}

// Both lists have a piece for each step. In `loose`, one that has been used up is empty.
pub data Bench { pieces: List<Piece> = [], loose: List<Piece> = [] }

spec fn is_worked_out(steps: [Step], bench: Bench) -> Bool {
  Bench { pieces, loose } = bench
  pieces.size == steps.size
    and loose.size == steps.size
    and (every i in 0..steps.size { follows(steps, pieces, i) })
    and (every i in 0..steps.size { loose[i].is_empty() or loose[i] == pieces[i] })
    and (every i in 0..steps.size { not pieces[i].is_empty() })
    and (steps.is_empty() or loose.last() == pieces.last())
    and (every letter: u8 { could_leave(steps, letter, held(loose, letter)) })
}

// Whether just those pieces have been used up that the steps use, and none of them twice.
spec fn is_accounted_for(steps: [Step], loose: [Piece]) -> Bool {
  every i: Int {
    uses(steps, i) == if 0 <= i < loose.size and loose[i].is_empty() { 1 } else { 0 }
  }
}

// Carries out the steps of a recipe, which needn't be finished.
pub fn work_out(steps: [Step]) -> Bench fails Fault {
  claim if succeeds { is_worked_out(steps, result) }
  claim if succeeds {
    is_accounted_for(steps, result.loose) and is_workable(steps, result.pieces)
  }

  claim every pieces: List<Piece> {
    if is_workable(steps, pieces) { succeeds and result.pieces == pieces }
  }

  var bench = Bench {}
  for index, step in steps {
    invariant is_worked_out(steps[..index], bench)

    // So far no piece has been used twice, and each scramble has moved a letter.
    invariant is_accounted_for(steps[..index], bench.loose)
    invariant every i in 0..index {
      not is_idle_scramble(steps[i].move, steps[i].inputs.map(input => bench.pieces[input]))
    }

    invariant every pieces: List<Piece> {
      if is_workable(steps, pieces) { bench.pieces == pieces[..index] }
    }

    prove every i: Int {
      uses(steps[..index + 1], i) == uses(steps[..index], i) + step.inputs.count_of(i)
    }

    prove every i: Int { uses(steps[..index + 1], i) <= uses(steps, i) }

    inputs = use_up(edit bench.loose, step.inputs) catch problem {
      fail Fault { step: index, problem }
    }

    made = apply(step.move, inputs, quote_used(steps, step)) catch problem {
      fail Fault { step: index, problem }
    }

    proof moves_keep_count(step.move, inputs, quote_used(steps, step), made)
    bench.pieces.push(made)
    bench.loose.push(made)
  }

  bench
}

// Whether the pieces at `indexes` have gone from `before` to `taken`, leaving `after`.
spec fn has_moved(indexes: [Int], before: [Piece], after: [Piece], taken: [Piece]) -> Bool {
  after.size == before.size
    and taken.size == indexes.size
    and (every i in 0..indexes.size {
      0 <= indexes[i] < before.size and taken[i] == before[indexes[i]] and not taken[i].is_empty()
    })
    and (every i in 0..after.size { after[i].is_empty() or after[i] == before[i] })
    and (every letter: u8 {
      held(after, letter) + held(taken, letter) == held(before, letter)
    })
}

// Whether `indexes` has each piece that has gone from `before` once, and has nothing else.
spec fn is_struck_off(indexes: [Int], before: [Piece], after: [Piece]) -> Bool {
  after.size == before.size and every i: Int {
    indexes.count_of(i)
      == if 0 <= i < before.size and after[i].is_empty() and not before[i].is_empty() {
        1
      } else {
        0
      }
  }
}

fn use_up(edit loose: List<Piece>, indexes: [Int]) -> List<Piece> fails Problem {
  claim if succeeds { has_moved(indexes, old loose, loose, result) }
  claim if succeeds { is_struck_off(indexes, old loose, loose) }
  claim if fails {
    any i in indexes {
      not (0 <= i < (old loose).size) or (old loose)[i].is_empty() or indexes.count_of(i) > 1
    }
  }

  var taken = List<Piece>()
  for done, index in indexes {
    invariant has_moved(indexes[..done], old loose, loose, taken)
    invariant is_struck_off(indexes[..done], old loose, loose)

    if not (0 <= index < loose.size) { fail Problem.no_such_piece }
    if loose[index].is_empty() { fail Problem.used_twice(index) }
    taken.push(replace(edit loose[index], []))
  }

  taken
}

fn apply(move: Move, inputs: [Piece], source: Quote?) -> Piece fails Problem {
  proved require if source is some(quote) { inputs.first() == quote.spelling() }
  claim if succeeds {
    makes(move, inputs, source, result) and not is_idle_scramble(move, inputs)
  }

  claim if succeeds and inputs.all(piece => not piece.is_empty()) { not result.is_empty() }
  claim every made: Piece {
    if makes(move, inputs, source, made) and not is_idle_scramble(move, inputs) {
      succeeds and result == made
    }
  }

  match (move, inputs) {
    (:word(letters), []) => letters.bytes
    (:join, [_, _, ..]) => inputs.flat_map(piece => piece)
    (:scramble(letters), [piece]) => scramble(piece, letters.bytes)
    (:reverse, [piece]) => piece.reversed()
    (:insert(after), [inner, outer]) => {
      if not (0 < after < outer.size) { fail Problem.not_inside(outer) }
      concat([outer[..after], inner, outer[after..]])
    }
    (:trim(part), [piece]) => not_empty(parts.trim(part, piece))
    (:take_out(after), [run, whole]) => not_empty(take_out(run, whole, after))
    (:quote(quote), []) => not_empty(quote.letters())
    (:pick(which), [_]) => {
      quote = source else fail Problem.not_a_quote
      proof parts.pick_is_right(which, quote.words)
      not_empty(parts.pick(which, quote.words))
    }
    (:hidden(letters), [_]) => find_hidden(source else fail Problem.not_a_quote, letters.bytes)
    else => fail Problem.wrong_input_count
  }
}

fn not_empty(take made: Piece) -> Piece fails Problem {
  if made.is_empty() { fail Problem.no_letters }
  made
}

fn scramble(from: [u8], into: [u8]) -> Piece fails Problem {
  if from.sorted() != into.sorted() { fail Problem.other_letters(from, into) }
  if from == into { fail Problem.not_scrambled }
  into
}

fn find_hidden(quote: Quote, run: [u8]) -> Piece fails Problem {
  if quote.hiding_place(run) is not none { return run }

  whole = quote.letters()
  if whole == run { fail Problem.not_hidden }
  if whole.contains(run) { fail Problem.misses_a_word(run) }
  fail Problem.not_a_run(run, whole)
}

fn take_out(run: [u8], whole: [u8], after: Int) -> Piece fails Problem {
  claim succeeds == (0 <= after <= whole.size and whole[after..].starts_with(run))
  claim if succeeds { result == whole[..after] + whole[after + run.size..] }
  claim if succeeds {
    after <= result.size and whole == result[..after] + run + result[after..]
  }

  places = places_of(run, whole)
  if places.is_empty() { fail Problem.not_a_run(run, whole) }
  if not places.has(after) { fail Problem.not_at_that_place(run, whole) }
  whole[..after] + whole[after + run.size..]
}

// Each place where `run` starts in `whole`, even if it overlaps another.
pub fn places_of(run: [u8], whole: [u8]) -> List<Int> {
  List.filled_by(whole.size + 1, at => Int(at)).filter(at => whole[at..].starts_with(run))
}
