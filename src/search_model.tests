// Compares generated searches of generated boards with a plain model of NOTES.md. Clues, names and
// answers have only A and B, so that a word often matches several of them.
import server/scenarios
import ../share/entries { Entry, StepEntry }
import ./board { Order, Shelf }
import ./clues
import ./helpers/users { joined }
import ./main { play }
import ./solving

// What a key does to a word. `letter` is none if a guess can't have it.
table Key | typed: Str | folded: Str | letter: Str? {
  a       | "a"        | "a"         | "A"
  b       | "b"        | "b"         | "B"
  big_a   | "Á"        | "a"         | "A"
  big_b   | "B"        | "b"         | "B"
  hyphen  | "-"        | "-"         | ""
  comma   | ","        | ","         | ""
  digit   | "1"        | "1"         | none
}

table Answer | shown: Str | letters: Str {
  one        | "AAB"      | "AAB"
  spaced     | "AB BA"    | "ABBA"
  hyphenated | "B-AB"     | "BAB"
}

type Author = aa | bb
type Stage = untried | trying | solved | gave_up
type TypedWord = List<Key> where 1 <= it.size <= 3
type Search = List<TypedWord> where it.size <= 3
type Searches = List<Search> where 1 <= it.size <= 6
data Clue { text: TypedWord, author: Author, answer: Answer, stage: Stage }
type Clues = List<Clue> where 1 <= it.size <= 8

fn typed(word: [Key]) -> Text { word.map(key => key.typed).join("") }
fn folded(word: [Key]) -> Text { word.map(key => key.folded).join("") }

fn Clue.has_in_sight(self, word: [Key]) -> Bool {
  folded(@text).contains(folded(word)) or @author.name.contains(folded(word))
}

fn Clue.has_in_answer(self, word: [Key]) -> Bool {
  letters = word.filter_map(key => key.letter).join("")
  @stage is :solved | :gave_up
    and word.all(key => key.letter is not none)
    and not letters.is_empty()
    and @answer.letters.contains(letters)
}

fn Clue.entry(self) -> Entry {
  steps: List<StepEntry> = [
    StepEntry { id: 1, kind: :word, letters: @answer.letters.bytes.reversed().utf8_lossy() },
    StepEntry { id: 2, kind: :reverse, inputs: [1] },
  ]

  Entry { text: typed(@text), answer: @answer.shown, steps }
}

test "a search keeps just the clues that it matches, once each and in the shelf's own order" (
  posts: Clues,
  searches: Searches,
  order: Order,
) with scenarios {
  set_time_limit(2m)
  play(() => {
    (authors, cy) = (Author.all.map(author => joined(author.name)), joined("cy"))
    var by_id = Map<Text, Clue>()
    for clue in posts {
      id = authors[Int(clue.author)].send(Server.clues.post(clue.entry()))
      by_id[id] = clue
      match clue.stage {
        :untried => {}
        :trying => cy.send(Server.solving.uncover(id, 1))
        :solved => _ = cy.send(Server.solving.guess(id, clue.answer.letters))
        :gave_up => cy.send(Server.solving.give_up(id))
      }
    }

    for shelf in [Shelf.waiting, :started, :finished] {
      whole = cy.send(Server.board.list(shelf: shelf, order: order))
      for words in searches {
        var expected = board.Board { ..whole, cards: [] }
        for card in whole.cards {
          clue = by_id[card.id]
          if not words.all(word => clue.has_in_sight(word) or clue.has_in_answer(word)) { continue }
          var found = copy card
          found.matched_answer = if words.any(word => clue.has_in_answer(word)) {
            clue.answer.shown
          } else {
            none
          }

          expected.cards.push(found)
        }

        search = words.map(word => typed(word)).join(" ")
        expect cy.send(Server.board.list(shelf: shelf, order: order, search: search)) == expected
      }
    }
  })
}
