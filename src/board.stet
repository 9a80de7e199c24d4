// The list of other people's clues, from which a member picks one to test.
import text_search
import server/backend { User }
import ../share/answers { Letters }
import ./access
import ./cards { Card, Standing }
import ./state { State }

const page_size = 20

pub type Shelf = waiting | started | finished | taken_down  // Only staff see anything on the last.
pub type Order = least_tested | newest | easiest | hardest

// The counts are of all the clues on each shelf, whatever was searched for.
pub data Board {
  cards: List<Card>,
  page: Size,
  page_count: Size,
  waiting: Int,
  started: Int,
  finished: Int,
  taken_down: Int,
}

// A `page` that's past the end gives the last one, since the list shrinks as she works through it.
export query list(
  user: User,
  db: State,
  shelf: Shelf = :waiting,
  order: Order = :least_tested,
  search: Text = "",
  page: Int = 1,
) -> Board {
  claim if succeeds {
    every card in result.cards { access.may_see(db, user.id, user.role, card.id) }
  }

  // She's never offered a clue that she can't try.
  claim if succeeds and shelf is :waiting | :started {
    every card in result.cards { access.may_move(db, user.id, user.role, card.id) }
  }

  // An answer is shown only to someone who has earned it, and it's that clue's own.
  claim if succeeds {
    every card in result.cards {
      if card.matched_answer is some(shown) {
        access.has_earned_spoilers(db, user.id, card.id)
          and access.saved_solution(db, card.id)?.answer == shown
      }
    }
  }

  words = read_words(search)
  all = access.visible_clues(db, user).map(((id, clue)) => {
    var card = cards.of(db, user, id, clue)
    if card.standing is :solved | :gave_up and is_on(shelf, card) {
      card.matched_answer = matched_answer(db, user, id, words)
    }

    card
  })

  found = find(all, shelf, order, words)
  page_count = max(1, found.size.ceil_div(page_size))
  shown = page.clamp(1, page_count)
  Board {
    cards: found[(shown - 1) * page_size..min(shown * page_size, found.size)],
    page: shown,
    page_count,
    waiting: all.count(card => is_on(:waiting, card)),
    started: all.count(card => is_on(:started, card)),
    finished: all.count(card => is_on(:finished, card)),
    taken_down: all.count(card => is_on(:taken_down, card)),
  }
}

fn find(all: [Card], shelf: Shelf, order: Order, words: [SearchWord]) -> List<Card> {
  claim every card in result { all.has(card) and is_on(shelf, card) }

  // Those that match without their answers are all found, once each.
  claim is_permutation(
    result.filter(card => matches_in_sight(card, words)),
    all.filter(card => is_on(shelf, card) and matches_in_sight(card, words)),
  )

  // Which of two clues comes first doesn't depend on the search.
  claim every j in 0..result.size {
    every i in 0..j { comes_first(all, order, result[i], result[j]) }
  }

  var found = all.filter(card => is_on(shelf, card) and matches(card, words))
  found.sort_by(card => rank(card, order))
  found
}

spec fn comes_first(all: [Card], order: Order, one: Card, other: Card) -> Bool {
  if rank(one, order) returns first and rank(other, order) returns second {
    first < second or (first == second and appears_before(all, one, other))
  }
}

// Whether each word is in the clue's words or in its author's name.
spec fn matches_in_sight(card: Card, words: [SearchWord]) -> Bool {
  every word in words {
    text_search.fold(card.text).contains(word.folded)
      or text_search.fold(card.author).contains(word.folded)
  }
}

fn is_on(shelf: Shelf, card: Card) -> Bool {
  shelf_for(card.standing, card.is_taken_down, card.is_closed) == shelf
}

table shelf_for(standing: Standing, is_taken_down: Bool, is_closed: Bool) -> Shelf? {
  :author             | _    | _    => none
  _                   | true | _    => :taken_down
  :untried            | _    | true => none  // Staff can see it, but can't begin it.
  :untried            | _    | _    => :waiting
  :trying             | _    | _    => :started
  :solved or :gave_up | _    | _    => :finished
}

// A word of a search. `letters` is none if it couldn't be a guess.
data SearchWord { folded: Text, letters: Letters? }

fn read_words(search: Str) -> List<SearchWord> {
  typed = search.first_bytes(200).words().list()
  typed.map(word => SearchWord {
    folded: text_search.fold(word),
    letters: answers.read_letters(word),
  })
}

fn SearchWord.is_run_of(self, answer: [u8]) -> Bool {
  @letters is some(run) and answer.contains(run)
}

// The clue's answer, if some word matches it. Even being found by an answer would give it away, so
// a search gets only the answers that she may see.
fn matched_answer(db: State, user: User, id: Str, words: [SearchWord]) -> Text? {
  spec saved = access.saved_solution(db, id)?.answer
  claim result is none or result == saved
  claim (result is not none)
    == (access.has_earned_spoilers(db, user.id, id)
      and saved is some(whole)
      and words.any(word => word.letters is some(run) and answers.capitals(whole).contains(run)))

  if words.is_empty() { return none }
  answer = try access.solution(db, user, id)?.answer
  letters = answers.letters_of(answer)
  if words.any(word => word.is_run_of(letters)) { answer } else { none }
}

// Folding is most of the work, so it's done once, and not for each word.
fn matches(card: Card, words: [SearchWord]) -> Bool {
  if words.is_empty() { return true }
  (text, author) = (text_search.fold(card.text), text_search.fold(card.author))
  answer = answers.letters_of(card.matched_answer else "")
  words.all(
    word => text.contains(word.folded) or author.contains(word.folded) or word.is_run_of(answer)
  )
}

// The lowest comes first, and ties stay newest first. An unrated clue is neither easy nor hard, so
// it goes last in both of those orders.
fn rank(card: Card, order: Order) -> Int {
  match order {
    :least_tested => card.results
    :newest => 0
    :easiest => card.rating else 101
    :hardest => -(card.rating else -1)
  }
}
