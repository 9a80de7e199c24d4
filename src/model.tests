// Plays generated actions on the server and on a plain model of NOTES.md, and compares all that
// each person can then see. The model uses none of the server's code.
import server/scenarios { TestClient, kill, start }
import ../share/samples { anagram, planet }
import ./attempts { Outcome }
import ./board { Shelf }
import ./clues
import ./comments
import ./helpers/users { id_of, joined, signed_in }
import ./main { play }
import ./moderation
import ./reports
import ./solving
import ./people

type Person = ann | bo | cy | admin

table Which | author: Person | answer: Str | step_count: Int {
  first     | :ann           | "PLANET"    | 3
  second    | :bo            | "PLATEN"    | 2
}

// Each clue's answer is a wrong guess at the other, and the last is too short for either.
table Guess | letters: Str {
  planet    | "PLANET"
  platen    | "PLATEN"
  saturn    | "SATURN"
  uranus    | "URANUS"
  mars      | "MARS"
}

type Deed =
  | guess(Guess)
  | hint
  | give_up
  | comment
  | delete_comment(writer: Person)  // their oldest
  | close(Bool)
  | take_down(Bool)
  | delete
  | get_cleared  // The admin disables her, clears her posts from both clues, and enables her.

data Action { person: Person, which: Which, deed: Deed }
type Actions = List<Action> where it.size <= 40

data Try { hints: Int = 0, misses: List<Text> = [], outcome: Outcome = :trying }

data Model {
  which: Which,
  is_deleted: Bool = false,
  is_closed: Bool = false,
  is_taken_down: Bool = false,
  tries: Map<Person, Try> = Map(),
  comments: List<Person> = [],  // who wrote each
}

fn comment_by(person: Person) -> Text { "From {person.name}" }

fn Model.is_visible_to(self, person: Person) -> Bool {
  if @is_deleted { return false }
  if person == @which.author or person is :admin { return true }
  not @is_taken_down and (@tries.has(person) or not @is_closed)
}

fn Model.is_revealed_to(self, person: Person) -> Bool {
  person == @which.author or @tries.get(person)?.outcome is some(:solved | :gave_up)
}

fn Model.may_delete_comment(self, person: Person, writer: Person) -> Bool {
  person == writer or person == @which.author or person is :admin
}

// Returns whether it's allowed.
fn Model.act(edit self, person: Person, deed: Deed) -> Bool {
  if not @is_visible_to(person) { return false }
  is_author = person == @which.author
  match deed {
    :comment if @is_revealed_to(person) and @comments.count(it => it == person) < 50 =>
      @comments.push(person)
    :delete_comment(writer) if @is_revealed_to(person) => {
      at = @comments.find(writer) else return true
      if not @may_delete_comment(person, writer) { return false }
      _ = @comments.remove(at)
    }
    :close(is_closed) if is_author => @is_closed = is_closed
    :take_down(is_taken_down) if person is :admin => @is_taken_down = is_taken_down
    :delete if is_author and @tries.is_empty() => @is_deleted = true
    :guess(_) | :hint | :give_up => return @make_move(person, deed)
    else => return false
  }

  true
}

fn Model.clear(edit self, person: Person) {
  @comments.retain(writer => writer != person)
  if person != @which.author { return }
  if @tries.is_empty() { @is_deleted = true } else { @is_taken_down = true }
}

fn Model.make_move(edit self, person: Person, deed: Deed) -> Bool {
  if @is_revealed_to(person) or (@is_closed and not @tries.has(person)) { return false }
  var own = @tries.get(person) else Try {}
  match deed {
    :guess(word) if word.letters == @which.answer => own.outcome = :solved
    :guess(word) if word is not :mars and not own.misses.has(word.letters) =>
      own.misses.push(word.letters)
    :hint if own.hints < @which.step_count => own.hints += 1
    :give_up => own.outcome = :gave_up
    else => return false
  }

  @tries[person] = own
  true
}

fn Model.scores(self) -> List<Int> {
  @tries.values().filter(it => it.outcome is not :trying).map(it => {
    if it.outcome is :gave_up { return 100 }
    60 * it.hints / @which.step_count + 10 * min(it.misses.size, 3)
  })
}

fn Model.rating(self) -> Int? {
  scores = @scores()
  if scores.is_empty() { none } else { (F64(scores.sum()) / F64(scores.size)).round().to_int() }
}

fn Model.wrong_answers(self) -> List<(Text, Int)> {
  var listed = List<(Text, Int)>()
  for solvers in reverse 1..=Person.all.size {
    for word in Guess.all {
      if @tries.count((_, it) => it.misses.has(word.letters)) == solvers {
        listed.push((word.letters, solvers))
      }
    }
  }

  listed
}

fn Model.shelf(self, person: Person) -> Shelf? {
  if person == @which.author or not @is_visible_to(person) { return none }
  if @is_taken_down { return :taken_down }
  own = @tries.get(person) else return if @is_closed { none } else { :waiting }
  if own.outcome is :trying { :started } else { :finished }
}

// Returns whether the server accepted it.
fn send(clients: [TestClient], id: Str, model: Model, action: Action) -> Bool {
  (client, author) = (copy clients[Int(action.person)], copy clients[Int(model.which.author)])
  next_hint = (model.tries.get(action.person)?.hints else 0) + 1
  reply = match action.deed {
    :guess(word) => client.post_call(Server.solving.guess(id, word.name))
    :hint => client.post_call(Server.solving.uncover(id, next_hint))
    :give_up => client.post_call(Server.solving.give_up(id))
    :comment => client.post_call(Server.comments.add(id, comment_by(action.person)))
    :delete_comment(writer) => {
      thread = if model.is_deleted { [] } else { author.send(Server.comments.list(id)) }
      found = thread.first_where(it => it.text == comment_by(writer))
      client.post_call(Server.comments.delete(id, found?.id else "gone"))
    }
    :close(is_closed) => client.post_call(Server.clues.set_closed(id, is_closed))
    :take_down(is_down) => client.post_call(Server.moderation.set_taken_down(id, is_down))
    :delete => client.post_call(Server.clues.delete(id))
    :get_cleared => panic("that's the admin's doing")
  }

  expect reply.status() < 500
  reply.status() == 200
}

// Returns her new session.
fn clear(admin: TestClient, person: Person) -> TestClient {
  id = id_of(admin, person.name)
  admin.send(Server.people.set_disabled(id, true))
  expect admin.send(Server.moderation.clear_posts(id))
  admin.send(Server.people.set_disabled(id, false))
  signed_in(person.name)
}

fn compare_page(client: TestClient, person: Person, id: Str, model: Model) {
  if not model.is_visible_to(person) {
    expect client.send(Server.solving.page(id)) fails _
    expect client.send(Server.comments.list(id)) fails _
    return
  }

  page = client.send(Server.solving.page(id))
  expect (page.card.results, page.card.rating) == (model.scores().size, model.rating())
  expect page.card.solves == model.tries.count((_, it) => it.outcome is :solved)
  expect model.tries.get(person) == page.progress.map(it => Try {
    hints: it.hints.size,
    misses: it.wrong_guesses,
    outcome: it.summary.outcome,
  })

  if model.is_revealed_to(person) {
    expect page.solution?.lines.last()?.letters == model.which.answer
    expect client.send(Server.comments.list(id)).map(it => (copy it.text, it.may_delete))
      == model.comments.map(it => (comment_by(it), model.may_delete_comment(person, it)))
  } else {
    expect page.solution is none
    expect client.send(Server.comments.list(id)) fails _
  }
}

fn compare_report(client: TestClient, person: Person, id: Str, model: Model) {
  if person != model.which.author or model.is_deleted {
    expect client.send(Server.reports.of_clue(id)) fails _
    return
  }

  report = client.send(Server.reports.of_clue(id))
  expect report.wrong_answers.map(it => (copy it.letters, it.solvers)) == model.wrong_answers()
  expect report.finishers.map(it => it.score).sorted() == model.scores().sorted()
  expect report.still_trying == model.tries.size - model.scores().size
  [own] = client.send(Server.clues.mine()) else panic("each author has one clue")
  expect (own.rating, own.comments) == (model.rating(), model.comments.size)
  expect own.give_ups == model.tries.count((_, it) => it.outcome is :gave_up)
}

fn compare_search(client: TestClient, person: Person, shelf: Shelf, id: Str, model: Model) {
  // With its "!", this can't match either clue's words.
  found = client.send(Server.board.list(shelf: shelf, search: "{model.which.answer}!")).cards
  if model.shelf(person) == shelf and model.is_revealed_to(person) {
    expect found.size == 1 and found[0].id == id and found[0].matched_answer == model.which.answer
  } else {
    expect found.is_empty()
  }
}

test "the server agrees with a plain model, before and after a crash" (actions: Actions)
    with scenarios {
  set_time_limit(2m)
  play(() => {
    var clients = [joined("ann"), joined("bo"), joined("cy"), signed_in("admin")]
    ids = [
      clients[0].send(Server.clues.post(planet())),
      clients[1].send(Server.clues.post(anagram("Mad planet", "planet", "platen"))),
    ]

    var models = Which.all.map(which => Model { which })
    for action in actions {
      if action.deed is :get_cleared {
        if action.person is :admin { continue }
        clients[Int(action.person)] = clear(clients[Int(Person.admin)], action.person)
        for edit model in models { model.clear(action.person) }
        continue
      }

      (client, at) = (copy clients[Int(action.person)], Int(action.which))
      is_accepted = send(clients, ids[at], models[at], action)
      expect is_accepted == models[at].act(action.person, action.deed)
      compare_page(client, action.person, ids[at], models[at])
    }

    kill()
    start([])
    for person in Person.all {
      client = clients[Int(person)]
      for at, model in models {
        compare_page(client, person, ids[at], model)
        compare_report(client, person, ids[at], model)
      }

      for shelf in Shelf.all {
        listed = client.send(Server.board.list(shelf: shelf)).cards.map(card => copy card.id)
        expected = models.filter(it => it.shelf(person) == shelf).map(it => copy ids[Int(it.which)])
        expect listed.sorted() == expected.sorted()
        for at, model in models { compare_search(client, person, shelf, ids[at], model) }
      }
    }
  })
}
