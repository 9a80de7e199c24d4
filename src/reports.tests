import test_tabs { css }
import server/scenarios
import ./helpers/posts { posted, tester }
import ./helpers/users { signed_in }
import ./main { play }
import ./solving

with scenarios

test "the commonest wrong answers come first, then the alphabet, and only ten are listed" {
  guesses = "Z Y X W V U T S R Q P Z Y Z".words().list().map(word => Text(word))
  expect most_common(guesses).map(it => "{it.letters}{it.solvers}").join(" ")
    == "Z3 Y2 P1 Q1 R1 S1 T1 U1 V1 W1"
}

test "only a clue's author gets its report" {
  play(() => {
    (_, id) = posted()
    for other in [tester("bo", id), tester("cy", id, guesses: ["planet"]), signed_in("admin")] {
      expect other.send(Server.reports.of_clue(id)) fails e
        and e.message == "Only a clue's author can do that."
    }
  })
}

test "a clue that nobody has tried has an empty report" with test_tabs {
  play(() => {
    (ann, id) = posted()
    tab = ann.open_tab("/clues/{id}")
    expect tab.texts(css(".stats dd")) == ["–", "of 100", "0", "0", "0"]
    expect tab.is_visible("Nobody has finished yet.") and tab.count(css("table")) == 0
  })
}

test "an author sees how her solvers did, and what they got wrong" with test_tabs {
  play(() => {
    (ann, id) = posted()
    _ = tester("bo", id, hints: 2, guesses: ["uranus", "saturn", "planet"])
    _ = tester("cy", id, guesses: ["planet"])
    _ = tester("di", id, hints: 2, guesses: ["planet"])
    tester("ed", id, hints: 1, guesses: ["Saturn", "uranus"]).send(Server.solving.give_up(id))
    _ = tester("flo", id, guesses: ["URANUS", "sweets"])
    _ = tester("gus", id, hints: 1)

    tab = ann.open_tab("/clues/{id}")
    expect tab.texts(css(".stats dd")) == ["50", "of 100", "3", "1", "2"]
    expect tab.texts(css(".outcomes .number")) == ["1", "0", "2", "0", "1"]
    expect tab.texts(css(".wrong-answers li")) == ["URANUS 3", "SATURN 2", "SWEETS 1"]
    expect tab.attribute(css(".wrong-answers li:nth-child(2) .bar"), "style") == "width: 66%;"
    expect tab.texts(css("tbody tr"))
      == ["cy Solved 0 0 0", "di Solved 2 0 40", "bo Solved 2 2 60", "ed Gave up 1 2 100"]
  })
}

test "a rating is marked as early until it has three results" with test_tabs {
  play(() => {
    (ann, id) = posted()
    for (name, remark) in [
      ("bo", "of 100, early days"), ("cy", "of 100, early days"), ("di", "of 100"),
    ] {
      _ = tester(name, id, guesses: ["planet"])
      expect ann.open_tab("/clues/{id}").texts(css(".stats dd"))[..2] == ["0", remark]
    }
  })
}
