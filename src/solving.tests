import test_tabs { BrowserTab, css, wait }
import server/scenarios { TestClient }
import ../share/entries { Entry, StepEntry }
import ../share/samples { anagram, carpet, east, hidden_carpet, planet, quoting }
import ./clues
import ./helpers/forms { marked_wrong }
import ./helpers/posts { posted, tester }
import ./helpers/users { joined, signed_in }
import ./main { play }

with scenarios

fn progress_of(solver: TestClient, id: Str) -> Progress {
  solver.send(Server.solving.page(id)).progress else panic("they've made a move")
}

test "an author sees her answer, her recipe and what each word does" with test_tabs {
  play(() => {
    ann = joined("ann")
    tab = ann.open_tab("/clues/{ann.send(Server.clues.post(planet()))}")
    expect tab.texts(css("h1")) == ["Favourite swallows network, for example Mars (6)"]
    expect tab.texts(css(".steps p"))
      == ["“Favourite” gives", "“network” gives", "Put LAN inside PET (“swallows”)"]
    expect tab.texts(css(".steps .squares")) == ["P E T", "L A N", "P L A N E T"]
    expect tab.texts(css(".sheet .word-1")) == ["Favourite", "P", "E", "T"]
    expect tab.texts(css(".sheet .word-2")) == ["network", "L", "A", "N"]
    expect tab.texts(css(".signal")) == ["swallows"]
    expect tab.texts(css(".definition")) == ["for example Mars"]
  })
}

test "a seventh word has the first color again" with test_tabs {
  play(() => {
    text = "one two three four five six seven"
    var steps = List<StepEntry>()
    for i, cue in text.words().list() {
      steps.push(StepEntry { id: i + 1, kind: :word, letters: "ABCDEFG"[i..i + 1], cue })
    }

    steps.push(StepEntry { id: 8, kind: :join, inputs: [1, 2, 3, 4, 5, 6, 7] })
    (ann, id) = posted(entry: Entry { text, answer: "ABCDEFG", steps })
    tab = ann.open_tab("/clues/{id}")
    expect tab.texts(css(".sheet .word-6")) == ["six", "F"]
    expect tab.texts(css(".sheet .word-1")) == ["one", "seven", "A", "G"]
  })
}

test "the answer isn't sent until it's solved or given up, even with every hint or to an admin" {
  play(() => {
    (_, id) = posted()
    (bo, cy) = (tester("bo", id, hints: 3, guesses: ["saturn"]), tester("cy", id))
    for outsider in [copy bo, copy cy, signed_in("admin")] {
      expect not outsider.post_call(Server.solving.page(id)).contains("PLANET")
    }

    expect bo.send(Server.solving.guess(id, " Plan-ét "))
    cy.send(Server.solving.give_up(id))
    for finisher in [bo, cy] {
      expect finisher.post_call(Server.solving.page(id)).contains("PLANET")
    }
  })
}

test "another clue's answer is a wrong guess, and solving one clue leaves the other alone" {
  play(() => {
    (ann, id) = posted()
    other_id = ann.send(Server.clues.post(anagram("Mad planet", "planet", "platen")))
    bo = tester("bo", other_id, guesses: ["platen"])
    expect not bo.send(Server.solving.guess(id, "platen"))
    expect bo.send(Server.solving.page(id)).solution is none
    expect progress_of(bo, id).summary == Summary { outcome: :trying, hints: 0, wrong_guesses: 1 }
    expect progress_of(bo, other_id).summary.outcome is :solved
  })
}

test "a guess that couldn't be right is refused, and costs nothing" {
  play(() => {
    (_, id) = posted()
    bo = tester("bo", id, guesses: ["saturn"])
    for (typed, reason) in [
      ("mars", "The answer has 6 letters, and MARS has 4."),
      ("Sat urn", "You've already tried SATURN."),
      ("pl4net", "Guess with the letters A to Z."),
      ("", "Guess with the letters A to Z."),
    ] {
      expect bo.send(Server.solving.guess(id, typed)) fails e and e.message == reason
    }

    expect progress_of(bo, id).wrong_guesses == ["SATURN"]
  })
}

test "after thirty wrong guesses, even the right one is refused" {
  play(() => {
    (_, id) = posted()
    bo = tester("bo", id)
    for n in 0..30 {
      _ = bo.send(Server.solving.guess(id, "four{"abcdef"[n / 6..][..1]}{"abcdef"[n % 6..][..1]}"))
    }

    expect bo.send(Server.solving.guess(id, "planet")) fails e and e.message.contains("all 30")
    bo.send(Server.solving.give_up(id))
  })
}

test "hints come in order, and asking for one again doesn't uncover the next" {
  play(() => {
    (_, id) = posted()
    bo = tester("bo", id, hints: 1)
    bo.send(Server.solving.uncover(id, 1))
    expect bo.send(Server.solving.uncover(id, 3)) fails e and e.message.contains("in order")
    expect progress_of(bo, id).hints.map(hint => copy hint.letters) == ["PET"]
    expect tester("cy", id, hints: 3).send(Server.solving.uncover(id, 4)) fails e
      and e.message == "There are no more hints."
  })
}

test "an author can't make a move, and nor can someone who has finished" {
  play(() => {
    (ann, id) = posted()
    (bo, cy) = (tester("bo", id, guesses: ["planet"]), tester("cy", id))
    cy.send(Server.solving.give_up(id))
    for (member, reason) in [
      (ann, "your own clue"),
      (bo, "already solved"),
      (cy, "already given up"),
    ] {
      expect member.send(Server.solving.guess(id, "planet")) fails e and e.message.contains(reason)
      expect member.send(Server.solving.uncover(id, 1)) fails e and e.message.contains(reason)
      expect member.send(Server.solving.give_up(id)) fails e and e.message.contains(reason)
    }
  })
}

// ## Through the page

fn guess_on(tab: BrowserTab, typed: Str) {
  tab.type("Your guess", typed)
  tab.click("Guess")
}

test "a solver misses, takes the hints one at a time, and gets it" with test_tabs {
  play(() => {
    (_, id) = posted()
    tab = joined("bo").open_tab("/clues/{id}")
    expect tab.count(css(".sheet .square")) == 6 and tab.count(css(".signal")) == 0
    guess_on(tab, "mars")
    expect tab.is_visible("The answer has 6 letters, and MARS has 4.")
    guess_on(tab, "saturn")
    expect tab.is_visible("It isn't SATURN.") and tab.value("Your guess") == ""
    expect tab.texts(css("del")) == ["SATURN"]

    tab.click("Uncover step 1")
    expect tab.texts(css(".steps .squares")) == ["P E T"]
    expect tab.texts(css("h1 .word")) == ["Favourite"]
    tab.click("Uncover step 2")
    tab.click("Uncover step 3")
    expect tab.is_visible("3 of 3 steps uncovered") and not tab.is_visible("Uncover step 4")
    expect tab.texts(css(".steps .squares")) == ["P E T", "L A N", ""]

    guess_on(tab, "planet")
    expect tab.is_visible("You solved it after 3 hints and 1 wrong guess.")
    expect tab.texts(css(".sheet .squares")) == ["P L A N E T"] and not tab.is_visible("Give up")
  })
}

test "a deletion that makes the answer strikes nothing out until she has finished" with test_tabs {
  play(() => {
    (ann, id) = posted(entry: east())
    tab = tester("bo", id, hints: 2).open_tab("/clues/{id}")
    expect tab.texts(css(".steps p"))[1] == "Remove the first letter of BEAST (“Headless”)"
    expect tab.texts(css(".steps .squares")) == ["B E A S T", ""]
    expect tab.count(css(".steps .square")) == 5 + 4 and tab.count(css(".struck")) == 0

    guess_on(tab, "west")
    guess_on(tab, "east")
    expect tab.texts(css(".steps .squares")) == ["B E A S T", "B E A S T"]
    expect tab.texts(css(".struck.word-1")) == ["B"]
      and tab.texts(css(".sheet .squares")) == ["E A S T"]
    expect ann.send(Server.solving.page(id)).card.rating == 70
  })
}

test "a later hint doesn't show a blank piece with a letter struck through" with test_tabs {
  play(() => {
    var entry = east()
    entry.steps[0].letters = "east"
    entry.steps.push(StepEntry { id: 3, kind: :word, letters: "e" })
    entry.steps.push(StepEntry { id: 4, kind: :join, inputs: [3, 2] })
    (ann, id) = posted(entry: entry)
    tab = tester("cy", id, hints: 2).open_tab("/clues/{id}")
    expect tab.texts(css(".steps .squares")) == ["", "A S T"] and tab.count(css(".struck")) == 0
    expect tab.texts(css(".steps p"))[1] == "Remove the first letter of step 1 (“Headless”)"
    expect ann.open_tab("/clues/{id}").texts(css(".struck")) == ["E"]
  })
}

test "a hidden answer is marked in the clue only once she has finished" with test_tabs {
  play(() => {
    (ann, id) = posted(entry: hidden_carpet())
    tab = tester("bo", id, hints: 1).open_tab("/clues/{id}")
    expect tab.texts(css("h1 .word")) == ["Scar, petty"]
    tab.click("Uncover step 2")
    expect tab.texts(css(".steps p"))[1] == "Find the letters hidden in “Scar, petty”"
    expect tab.texts(css(".steps .squares")) == ["S C A R P E T T Y", ""]
    expect tab.count(css(".steps .square")) == 9 + 6 and tab.count(css("mark, .struck")) == 0
    expect not tab.received_text().contains(`"CARPET"`)
      and not tab.received_text().contains(`"at":`)

    guess_on(tab, "carpet")
    expect tab.texts(css("h1 mark")) == ["car", "pet"] and tab.received_text().contains(`"at":`)
    expect tab.texts(css("h1")) == ["Scar, petty, hides floor covering (6)"]
    expect tab.count(css(".sheet .square.word-1")) == 6
    expect ann.send(Server.solving.page(id)).card.rating == 60
    card = tester("cy", id, guesses: ["carpet"]).send(Server.solving.page(id)).card
    expect card.rating == 30 and card.results == 2
  })
}

test "a hint marks a hidden run that isn't the answer" with test_tabs {
  play(() => {
    var entry =
      quoting("Celebrity turning up in opera tsunami", "opera tsunami", :hidden, "rats", "star")
    entry.steps.push(StepEntry { id: 3, kind: :reverse, inputs: [2] })
    (_, id) = posted(entry: entry)
    tab = tester("bo", id, hints: 1).open_tab("/clues/{id}")
    expect tab.count(css("mark")) == 0
    tab.click("Uncover step 2")
    expect tab.texts(css("h1 mark")) == ["ra", "ts"]
  })
}

test "a Word's cue that spells the answer is shown only once she has finished" with test_tabs {
  play(() => {
    steps: List<StepEntry> = [
      StepEntry { id: 1, kind: :word, letters: "aissur", cue: "russia" },
      StepEntry { id: 2, kind: :reverse, inputs: [1] },
    ]

    (ann, id) = posted(entry: Entry { text: "Some Prussian land", answer: "russia", steps })
    tab = tester("bo", id, hints: 1).open_tab("/clues/{id}")
    expect tab.texts(css(".steps p")) == ["Take these letters"]
    expect tab.texts(css(".steps .squares")) == ["A I S S U R"]
    expect tab.count(css("h1 .word, h1 .signal, h1 mark")) == 0
    expect not tab.received_text().contains(`"russia"`)

    guess_on(tab, "russia")
    for shown in [tab, ann.open_tab("/clues/{id}")] {
      expect shown.texts(css(".steps p")) == ["“russia” gives", "Reverse AISSUR"]
      expect shown.texts(css("h1 .word")) == ["russia"]
    }
  })
}

test "a hint clears the last miss, and leaves the empty box as it was at first" with test_tabs {
  play(() => {
    (_, id) = posted(entry: carpet())
    tab = joined("bo").open_tab("/clues/{id}")
    guess_on(tab, "turkey")
    expect tab.is_visible("It isn't TURKEY.")
    tab.click("Uncover step 1")
    expect tab.texts(css("del")) == ["TURKEY"] and tab.value("Your guess") == ""
    expect (tab.is_visible("It isn't TURKEY."), tab.count(css(marked_wrong))) == (false, 0)
  })
}

type BoxStep = miss | type_a_letter | erase | send_it_empty | hint
type BoxSteps = List<BoxStep> where it.size <= 8

test "the guess box is never marked as wrong, and a miss shows until she types or takes a hint" (
  steps: BoxSteps,
) with test_tabs {
  set_time_limit(2m)
  play(() => {
    (_, id) = posted()
    tab = joined("bo").open_tab("/clues/{id}")
    var hints = 0, message = ""
    for at, step in steps {
      match step {
        :miss => {
          letters = "WRONG{"ABCDEFGH"[at..][..1]}"
          guess_on(tab, letters)
          message = "It isn't {letters}."
        }
        :hint if hints == 3 => continue
        :hint => {
          hints += 1
          tab.click("Uncover step {hints}")
        }
        :type_a_letter => tab.type("Your guess", "{tab.value("Your guess")}x")
        :erase => {
          tab.type("Your guess", "x")
          tab.type("Your guess", "")
        }
        :send_it_empty => {
          tab.type("Your guess", "x")
          guess_on(tab, "")
        }
      }

      if step is not :miss { message = "" }
      expect tab.count(css(marked_wrong)) == 0
      expect tab.texts(css(".misses [role=status]")).join("") == message
    }

    tried = tab.texts(css("del"))
    expect tried.size == steps.count(step => step is :miss)
  })
}

test "giving up asks first" with test_tabs {
  play(() => {
    (_, id) = posted()
    tab = joined("bo").open_tab("/clues/{id}")
    tab.click("Give up")
    tab.click("Keep trying")
    expect not tab.is_visible("How it works")
    tab.click("Give up")
    tab.click("Show the answer")
    expect tab.is_visible("You gave up.") and tab.is_visible("How it works")
    expect tab.is_visible("Solved by 0 of 1") and not tab.is_visible("Test results")
  })
}

test "a hint and a guess each count once, whatever the network does" with test_tabs {
  play(() => {
    (_, id) = posted()
    bo = joined("bo")
    tab = bo.open_tab("/clues/{id}")
    tab.set_network(each(:lost_request(1), :lost_reply(1), :repeat(5s)))
    tab.click("Uncover step 1")
    wait(45s)
    tab.set_network(each(:lost_reply(1), :repeat(5s)))
    guess_on(tab, "saturn")
    wait(45s)
    expect progress_of(bo, id).hints.size == 1 and progress_of(bo, id).wrong_guesses == ["SATURN"]
    expect tab.is_visible("It isn't SATURN.")
  })
}

test "a guess fills the squares, which are laid out as the answer's words are" with test_tabs {
  play(() => {
    id = joined("ann").send(Server.clues.post(anagram("Odd", "cinema caver", "ice-cream van")))
    tab = joined("bo").open_tab("/clues/{id}")
    tab.type("Your guess", "ab cdé")
    expect tab.texts(css("h1")) == ["Odd (3-5,3)"]
    expect tab.texts(css(".squares .entry")) == ["A B C", "D E", ""]
    expect tab.texts(css(".hyphenated")) == ["A B C"]
  })
}

test "giving up on one device doesn't undo a solve on another that overtakes it" with test_tabs {
  play(() => {
    (_, id) = posted()
    bo = joined("bo")
    (laptop, phone) = (bo.open_tab("/clues/{id}"), bo.open_tab("/clues/{id}", browser: "phone"))
    phone.click("Give up")
    phone.set_network(:late_request(2s))
    phone.click("Show the answer")
    guess_on(laptop, "planet")
    wait(10s)
    expect phone.is_visible("You solved it unaided, at the first guess.")
    expect phone.is_visible("Solved by 1 of 1")
  })
}
