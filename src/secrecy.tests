// The proofs cover a clue's own screen. These tests cover every route, including any that's added
// later: each plays a scene twice, changing only a secret, and fails if an outsider is then sent
// anything different.
import server/scenarios { anonymous }
import server/two_worlds
import ../share/entries { Entry, StepEntry }
import ../share/samples { anagram, hidden_carpet, planet }
import ./clues
import ./helpers/posts { post_scrambled_star, posted, tester }
import ./helpers/users { joined, signed_in }
import ./main { play }

with scenarios

// These are the two ways to earn the secrets.
const finishing: [Str] = ["POST /_calls/solving/guess", "POST /_calls/solving/give_up"]

test "with every hint and a wrong guess, a solver can't tell which of two answers a clue has" {
  set_time_limit(5m)
  two_worlds.run(play, except: finishing, worlds => {
    (ann, bo) = (joined("ann"), joined("bo"))
    _ = worlds.secretly_either(
      owner: ann,
      outsiders: [bo, signed_in("admin"), anonymous()],
      () => ann.post_call(Server.clues.post(anagram("Mad rats", "rats", "star"))),
      () => ann.post_call(Server.clues.post(anagram("Mad rats", "rats", "tsar"))),
    )

    id = bo.send(Server.board.list()).cards[0].id
    for number in 1..=2 { bo.send(Server.solving.uncover(id, number)) }
    _ = bo.send(Server.solving.guess(id, "stra"))
    _ = bo.send(Server.clues.post(anagram("Mad rats", "rats", "star")))
  })
}

test "a search doesn't tell a solver the answer, even if she has finished another clue" {
  set_time_limit(5m)
  two_worlds.run(play, except: finishing, worlds => {
    (ann, bo) = (joined("ann"), joined("bo"))
    bo.send(Server.solving.give_up(post_scrambled_star(ann, "Rats turned")))
    _ = worlds.secretly_either(
      owner: ann,
      outsiders: [bo, signed_in("admin"), anonymous()],
      () => ann.post_call(Server.clues.post(anagram("Mad rats", "rats", "star"))),
      () => ann.post_call(Server.clues.post(anagram("Mad rats", "rats", "tsar"))),
    )

    id = bo.send(Server.board.list(search: "mad")).cards[0].id
    for shelf in [Shelf.waiting, :started, :finished] {
      for search in ["star", "mad sa", "ts"] {
        _ = bo.send(Server.board.list(shelf: shelf, search: search))
      }

      bo.send(Server.solving.uncover(id, 1))
    }
  })
}

test "with one hint, a solver can't tell what the later steps, the definition or the note are" {
  set_time_limit(5m)
  var other = Entry { ..planet(), answer: "carpet", definition: "Mars", note: "" }
  other.steps[1] = StepEntry { id: 2, kind: :word, letters: "car", cue: "example" }
  other.steps[2] = StepEntry { id: 3, kind: :join, inputs: [2, 1] }

  two_worlds.run(play, except: finishing + ["POST /_calls/solving/uncover"], worlds => {
    (ann, bo) = (joined("ann"), joined("bo"))
    _ = worlds.secretly_either(
      owner: ann,
      outsiders: [bo, signed_in("admin"), anonymous()],
      () => ann.post_call(Server.clues.post(planet())),
      () => ann.post_call(Server.clues.post(other)),
    )

    id = bo.send(Server.board.list()).cards[0].id
    bo.send(Server.solving.uncover(id, 1))
    _ = bo.send(Server.solving.guess(id, "saturn"))
  })
}

test "with every hint, a solver can't tell where a hidden answer starts" {
  set_time_limit(5m)
  other = Entry { ..hidden_carpet(run: "arpett"), answer: "arpett" }
  two_worlds.run(play, except: finishing, worlds => {
    (ann, bo) = (joined("ann"), joined("bo"))
    _ = worlds.secretly_either(
      owner: ann,
      outsiders: [bo, signed_in("admin"), anonymous()],
      () => ann.post_call(Server.clues.post(hidden_carpet())),
      () => ann.post_call(Server.clues.post(other)),
    )

    id = bo.send(Server.board.list()).cards[0].id
    for number in 1..=2 { bo.send(Server.solving.uncover(id, number)) }
  })
}

test "a solver who hasn't finished can't tell that a clue has a comment" {
  set_time_limit(5m)
  two_worlds.run(play, except: finishing, worlds => {
    (ann, id) = posted()
    _ = worlds.secretly(
      owner: ann,
      outsiders: [tester("bo", id, hints: 3), signed_in("admin"), anonymous()],
      () => ann.post_call(Server.comments.add(id, "It's PLANET.")),
    )
  })
}

test "one solver can't tell what another has guessed, even after finishing" {
  set_time_limit(5m)
  two_worlds.run(play, worlds => {
    (_, id) = posted()
    bo = tester("bo", id)
    _ = worlds.secretly_either(
      owner: bo,
      outsiders: [tester("cy", id, guesses: ["planet"]), signed_in("admin")],
      () => bo.post_call(Server.solving.guess(id, "saturn")),
      () => bo.post_call(Server.solving.guess(id, "uranus")),
    )

    bo.send(Server.solving.give_up(id))
    bo.send(Server.comments.add(id, "Too hard for me."))
  })
}
