// How scenes post clues, try them and comment on them, without a page.
import server/scenarios { TestClient }
import ../../share/entries { Entry }
import ../../share/samples { anagram, planet }
import ../clues
import ../comments { Comment }
import ../solving
import ./users { joined }

// Has Ann post a clue, and returns her and its id.
pub fn posted(entry: Entry = planet()) -> (TestClient, Text) {
  ann = joined("ann")
  id = ann.send(Server.clues.post(entry))
  (ann, id)
}

// Posts a clue that scrambles RATS into STAR, and returns its id.
pub fn post_scrambled_star(author: TestClient, text: Str) -> Text {
  author.send(Server.clues.post(anagram(text, "rats", "star")))
}

// Has someone join, uncover some hints, and make these guesses.
pub fn tester(name: Str, id: Str, hints: Int = 0, guesses: [Str] = []) -> TestClient {
  solver = joined(name)
  for number in 1..=hints { solver.send(Server.solving.uncover(id, number)) }
  for typed in guesses { _ = solver.send(Server.solving.guess(id, typed)) }
  solver
}

pub fn add_comments(writer: TestClient, id: Str, count: Int) {
  for number in 1..=count { writer.send(Server.comments.add(id, "Comment {number}")) }
}

pub fn thread(member: TestClient, id: Str) -> List<Comment> {
  member.send(Server.comments.list(id))
}

pub fn thread_texts(member: TestClient, id: Str) -> List<Text> {
  thread(member, id).map(comment => copy comment.text)
}
