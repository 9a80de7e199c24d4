import tasks
import test_tabs { BrowserTab, browser_only, css, wait }
import server/scenarios { anonymous, kill, start }
import ../share/samples { international, picked_star, planet }
import ./comments
import ./helpers/forms { place_in }
import ./helpers/posts { post_scrambled_star, posted, tester }
import ./helpers/users { joined, sign_in_by_form }
import ./main { play }
import ./board
import ./solving

with scenarios

test "a sound clue goes on the board, with its answer blanked out" {
  play(() => {
    _ = joined("ann").send(Server.clues.post(planet()))
    [card] = joined("bo").send(Server.board.list()).cards else panic("one was posted")
    expect (card.author, card.pattern) == ("ann", "______")
  })
}

test "the server refuses a recipe that misses its answer, whatever the page did" {
  play(() => {
    ann = joined("ann")
    expect ann.send(Server.clues.post(Entry { ..planet(), answer: "plants" })) fails e
      and e.message == "Step 3: The recipe makes PLANET and not PLANTS: it has E in place of S."
    expect anonymous().send(Server.clues.post(planet())) fails e and e.kind is :signed_out
    expect joined("bo").send(Server.board.list()).cards.is_empty()
  })
}

test "a clue is posted once, even if it's sent again after the server is killed" {
  play(() => {
    ann = joined("ann")
    same_call = ann.with_header("idempotency-key", "k1")
    id = same_call.send(Server.clues.post(planet()))
    kill()
    start([])
    expect same_call.send(Server.clues.post(planet())) == id
    expect joined("bo").send(Server.board.list()).cards.size == 1
  })
}

test "of a delete and a first move that are sent at once, just one works" {
  play(() => {
    (ann, id) = posted()
    bo = joined("bo")
    simulate(only: [], () => {
      statuses = tasks.map_index(2, i => {
        if i == 0 {
          ann.post_call(Server.clues.delete(id)).status()
        } else {
          bo.post_call(Server.solving.give_up(id)).status()
        }
      })

      give_ups = ann.send(Server.clues.mine()).map(clue => clue.give_ups)
      expect if give_ups.is_empty() {
        statuses == [200, 404]
      } else {
        statuses == [403, 200] and give_ups == [1]
      }
    })
  })
}

// ## Through the page

fn write_planet(tab: BrowserTab) {
  tab.type("Clue", "Favourite swallows network, for example Mars")
  tab.type("Answer", "planet")
  tab.type("Step 1 letters", "pet")
  tab.click("Word")
  tab.type("Step 2 letters", "lan")
  tab.click("Put inside")
  tab.type("Step 3 cue", "swallows")
}

test "a constructor builds a recipe, sees which letters are wrong, and posts it" with test_tabs {
  play(() => {
    tab = joined("ann").open_tab("/write")
    expect tab.is_disabled("Join") and tab.is_disabled("Put inside")
    write_planet(tab)
    tab.type("Step 3 position", "PE(LAN)T")
    expect tab.texts(css("[data-verdict=right]")) == ["P", "T"]
    expect tab.texts(css("[data-verdict=wrong]")) == ["E", "L", "A", "N"]
    tab.click("Post for testing")
    expect tab.address() == "/write" and tab.has_text(css("form"), "in the wrong order")

    tab.type("Step 3 position", "P(LAN)ET")
    expect tab.is_visible("Every letter checks out.")
    tab.click("Post for testing")
    expect tab.is_visible("Put LAN inside PET (“swallows”)")
    tab.click("Write")
    expect tab.value("Clue") == ""
  })
}

test "removing a step leaves a gap in the one that used it" with test_tabs {
  play(() => {
    tab = joined("ann").open_tab("/write")
    write_planet(tab)
    tab.click("Remove step 1")
    expect tab.value("Step 1 letters") == "lan"
    expect tab.is_visible("Step 2: Choose the pieces that this step uses.")
  })
}

test "removing a step clears every place where it was chosen, and no other" with test_tabs {
  play(() => {
    tab = joined("ann").open_tab("/write")
    write_planet(tab)
    chosen: [Str] = [each("1. PET", "2. LAN"), each("1. PET", "2. LAN")]
    for slot, _ in chosen { tab.type("Step 3 piece {slot + 1}", "Choose…") }
    for slot, piece in chosen { tab.type("Step 3 piece {slot + 1}", piece) }
    tab.click("Remove step 1")
    for slot, piece in chosen {
      expect tab.value("Step 2 piece {slot + 1}") == if piece == "1. PET" { "0" } else { "2" }
    }
  })
}

test "Enter in a field doesn't post a clue, and starting over asks first" with test_tabs {
  play(() => {
    tab = joined("ann").open_tab("/write")
    write_planet(tab)
    tab.press_in("Step 3 cue", "enter")
    tab.click("Start over")
    tab.click("Cancel")
    expect tab.address() == "/write" and tab.is_visible("Every letter checks out.")
    tab.click("Start over")
    tab.click("Discard")
    expect tab.value("Clue") == "" and tab.count(css(".step")) == 1
  })
}

test "a constructor is warned if her clue has its answer in it" with test_tabs {
  play(() => {
    tab = joined("ann").open_tab("/write")
    write_planet(tab)
    expect not tab.is_visible("The clue has its own answer in it.")
    tab.type("Clue", "Favourite swallows network for a planet")
    expect tab.is_visible("The clue has its own answer in it.")
  })
}

// Writes a clue whose recipe reverses one word.
fn write_reversal(tab: BrowserTab, clue: Str, answer: Str) {
  tab.type("Clue", clue)
  tab.type("Answer", answer)
  tab.type("Step 1 letters", answer.bytes.reversed().utf8_lossy())
  tab.click("Reverse")
}

fn warnings_in(tab: BrowserTab) -> List<Text> { tab.texts(css("aside .warning")) }

test "brackets that aren't an enumeration stay, even through a rework" with test_tabs {
  play(() => {
    tab = joined("ann").open_tab("/write")
    clue = "Mad rats, below zero {each("(-5)", "(,4,)", "(4-)", "(1066)")}"
    write_reversal(tab, clue, "star")
    expect warnings_in(tab).is_empty()
    tab.click("Post for testing")
    expect tab.texts(css("h1")) == ["{clue} (4)"]
    tab.click("Rework")
    expect tab.value("Clue") == clue and tab.texts(css("aside .clue")) == ["{clue} (4)"]
  })
}

test "an enumeration that fits the answer is dropped without a warning" with test_tabs {
  play(() => {
    tab = joined("ann").open_tab("/write")
    (clue, answer, shown) = each(
      ("Mad rats (18) (4)", "star", "Mad rats (18) (4)"),
      ("Mice care about a treat (3,5)", "ice cream", "Mice care about a treat (3,5)"),
      ("Mice care about a treat (3, 5)", "ice cream", "Mice care about a treat (3,5)"),
      ("Mice care about a treat (3 5)", "ice cream", "Mice care about a treat (3,5)"),
      ("Lock co. (1'5)", "o'clock", "Lock co. (6)"),
      ("Ray x (1–3)", "x-ray", "Ray x (1-3)"),
    )
    write_reversal(tab, clue, answer)
    expect warnings_in(tab).is_empty()
    tab.click("Post for testing")
    expect tab.texts(css("h1")) == [Text(shown)]
  })
}

test "she's warned of an enumeration that isn't her answer's, and may still post" with test_tabs {
  play(() => {
    tab = joined("ann").open_tab("/write")
    write_reversal(tab, "Mice care about a treat (3,5)", "icecream")
    for not_an_answer in ["", "ice cr3am"] {
      tab.type("Answer", not_an_answer)
      expect warnings_in(tab).is_empty()
    }

    for (answer, own) in [("ice-cream", "(3-5)"), ("icecream", "(8)")] {
      tab.type("Answer", answer)
      expect warnings_in(tab)
        == ["You typed (3,5), but solvers will see the answer's {own} instead."]
    }

    tab.click("Post for testing")
    expect tab.texts(css("h1")) == ["Mice care about a treat (8)"]
  })
}

test "a join takes as many pieces as she likes" with test_tabs {
  play(() => {
    tab = joined("ann").open_tab("/write")
    tab.type("Clue", "Famous for lack of furniture")
    tab.type("Answer", "notable")
    for i, letters in ["no", "tab", "le"] {
      if i > 0 { tab.click("Word") }
      tab.type("Step {i + 1} letters", letters)
    }

    tab.click("Join")
    tab.click("Step 4: fewer pieces")
    expect tab.has_text(css("aside"), "Step 3: This piece is never used.")
    tab.click("Step 4: more pieces")
    tab.type("Step 4 piece 3", "3. LE")
    expect tab.is_visible("Every letter checks out.")
  })
}

test "a constructor trims a word, and her draft and her rework keep the part" with test_tabs {
  play(() => {
    tab = joined("ann").open_tab("/write")
    tab.type("Clue", "Heartless animal is top")
    tab.type("Answer", "best")
    tab.type("Step 1 letters", "beast")
    tab.click("Trim")
    expect tab.texts(css(".struck")) == ["B"]
    tab.type("Step 2 letters", "middle letters")
    wait(2s)
    tab.reload()
    expect tab.texts(css(".struck")) == ["A"]
    tab.click("Post for testing")
    expect tab.is_visible("Remove the middle letter of BEAST")
    tab.click("Rework")
    expect tab.value("Step 2 letters") == "middle" and tab.is_visible("Every letter checks out.")
  })
}

fn write_take_out(tab: BrowserTab, first: Str, second: Str, answer: Str) {
  tab.type("Clue", "Fruit loses girl in veto")
  tab.type("Answer", answer)
  tab.type("Step 1 letters", first)
  tab.click("Word")
  tab.type("Step 2 letters", second)
  tab.click("Take out")
}

test "a take-out starts at the first place that makes the answer, or else the first"
    with test_tabs {
  play(() => {
    tab = joined("ann").open_tab("/write")
    (first, second, answer, after) = each(
      ("banana", "ana", "ban", "3"),
      ("ana", "banana", "ban", "3"),
      ("banana", "ana", "nab", "1"),
      ("banana", "ana", "", "1"),
    )
    write_take_out(tab, first, second, answer)
    expect tab.texts(css(`[aria-label="Step 3 position"] option`))
      == ["B(ANA)NA → BNA", "BAN(ANA) → BAN"]
    expect tab.value("Step 3 position") == after
  })
}

test "a take-out's place is chosen again when its pieces change" with test_tabs {
  play(() => {
    tab = joined("ann").open_tab("/write")
    write_take_out(tab, "banana", "", "ban")
    tab.type("Step 2 letters", "pan")
    expect tab.texts(css(".step .warning")) == ["PAN isn't an unbroken run in BANANA."]
    tab.type("Step 2 letters", "ana")
    expect tab.is_visible("Every letter checks out.")

    tab.type("Step 3 position", "B(ANA)NA → BNA")
    for piece in ["Choose…", "2. ANA"] { tab.type("Step 3 piece 1", piece) }
    expect tab.value("Step 3 position") == "3"
  })
}

test "a take-out finds its place though its letters, or the answer, are typed last" with test_tabs {
  play(() => {
    tab = joined("ann").open_tab("/write")
    (whole, run, answer, place) =
      each(("stars", "s", "star", "STAR(S) → STAR"), ("banana", "ana", "ban", "BAN(ANA) → BAN"))
    if each(true, false) {
      write_take_out(tab, whole, "", answer)
      tab.type("Step 2 letters", run)
    } else {
      write_take_out(tab, whole, run, "")
      tab.type("Answer", answer)
    }

    expect place_in(tab) == place and tab.is_visible("Every letter checks out.")
  })
}

test "a place that she picked stays when she edits the clue, retypes the answer or reloads"
    with test_tabs {
  play(() => {
    tab = joined("ann").open_tab("/write")
    write_take_out(tab, "banana", "", "ban")
    tab.type("Step 2 letters", "ana")
    tab.type("Step 3 position", "B(ANA)NA → BNA")
    for _ in 0..2 {
      tab.type("Clue", "Veto fruit without girl")
      tab.type("Answer", "ban")
      expect place_in(tab) == "B(ANA)NA → BNA"
      wait(2s)
      tab.reload()
      expect place_in(tab) == "B(ANA)NA → BNA"
    }
  })
}

test "a picked place outlasts retyping a clue that its pieces are quoted from" with test_tabs {
  play(() => {
    tab = joined("ann").open_tab("/write")
    tab.type("Clue", "Banana loses girl in veto")
    tab.type("Answer", "ban")
    tab.click("Quote")
    tab.type("Step 1 words", "banana")
    tab.click("Word")
    tab.type("Step 2 letters", "ana")
    tab.click("Take out")
    tab.type("Step 3 position", "B(ANA)NA → BNA")
    tab.type("Clue", "Girl leaves banana in veto")
    expect place_in(tab) == "B(ANA)NA → BNA"
  })
}

test "a rework and its draft keep a take-out's place" with test_tabs {
  play(() => {
    tab = joined("ann").open_tab("/write")
    write_take_out(tab, "banana", "ana", "ban")
    tab.click("Post for testing")
    expect tab.is_visible("Take ANA out of BANANA")
    tab.click("Rework")
    expect tab.value("Step 3 position") == "3"
    tab.reload()
    tab.type("Answer", "bna")
    expect tab.value("Step 3 position") == "3"

    tab.type("Step 3 position", "B(ANA)NA → BNA")
    wait(2s)
    tab.reload()
    expect tab.value("Step 3 position") == "1"
  })
}

test "a constructor scrambles a quote, which takes the place of the empty first word"
    with test_tabs {
  play(() => {
    tab = joined("ann").open_tab("/write")
    tab.type("Clue", "Dirty room, in a mess, where students sleep")
    tab.type("Answer", "dormitory")
    tab.click("Quote")
    expect tab.count(css(".step")) == 1 and tab.count(css(".step .warning")) == 0
    tab.type("Step 1 words", "irty room")
    expect tab.texts(css(".step .warning")) == ["A Quote has to be whole words of the clue."]
    tab.type("Step 1 words", "dirty room")
    expect tab.texts(css(".step .squares")) == ["D I R T Y R O O M"]
    tab.click("Scramble")
    wait(2s)
    tab.reload()
    tab.click("Post for testing")
    expect tab.texts(css(".steps p")) == ["“Dirty room” gives", "Scramble DIRTYROOM"]
    expect tab.texts(css("h1 .word-1")) == ["Dirty room"]
  })
}

test "a constructor picks letters from her quote, and sees them marked in the clue" with test_tabs {
  play(() => {
    tab = joined("ann").open_tab("/write")
    tab.type("Clue", "Groß cafe\u{301} rosé")
    tab.click("Quote")
    tab.type("Step 1 words", "cafe rose")
    tab.click("Word")
    tab.click("Pick")
    tab.click("Remove step 2")
    expect tab.texts(css("aside mark")) == ["c", "r"]
    tab.type("Step 2 letters", "last letters")
    wait(2s)
    tab.reload()
    expect tab.texts(css("aside mark")) == ["e\u{301}", "é"]
    expect tab.texts(css("aside .word-1")) == ["cafe\u{301} rosé"]
  })
}

test "a constructor finds a hidden word, and her draft and her rework keep it" with test_tabs {
  play(() => {
    tab = joined("ann").open_tab("/write")
    tab.type("Clue", "Country in Prussian hands")
    tab.type("Answer", "russia")
    tab.click("Quote")
    tab.type("Step 1 words", "prussian")
    tab.click("Hidden")
    expect tab.count(css(".step .warning")) == 0
    tab.type("Step 2 letters", "russia")
    wait(2s)
    tab.reload()
    tab.click("Post for testing")
    expect tab.texts(css("h1 mark")) == ["russia"]
    tab.click("Rework")
    expect tab.value("Step 2 letters") == "RUSSIA" and tab.is_visible("Every letter checks out.")
  })
}

test "a rework is refused if its quote is no longer in the clue" with test_tabs {
  play(() => {
    (ann, id) = posted(entry: picked_star())
    tab = ann.open_tab("/clues/{id}")
    expect tab.is_visible("Take the first letters of “some troupe adore rising”")
    tab.click("Rework")
    expect tab.is_visible("Every letter checks out.")
    tab.type("Clue", "Leaders of some group adore rising celebrity")
    expect tab.texts(css(".step .warning"))
      == ["This Quote isn't in the clue.", "This needs the piece from step 1."]
    expect tab.texts(css("aside .alert")) == ["Step 1: This Quote isn't in the clue."]
    tab.click("Post for testing")
    expect tab.address() == "/write/{id}" and ann.send(Server.clues.mine()).size == 1
  })
}

test "a draft outlasts a reload, and is posted once though a reply is lost" with test_tabs {
  play(() => {
    ann = joined("ann")
    tab = ann.open_tab("/write")
    write_planet(tab)
    wait(2s)
    tab.reload()
    expect tab.value("Step 3 cue") == "swallows"
    tab.set_network(:lost_reply(1))
    tab.click("Post for testing")
    wait(45s)
    expect joined("bo").send(Server.board.list()).cards.size == 1
  })
}

// The page of commit 2bf61b7 stored this, for CAR, PET and a Join.
const old_draft: Str = embed "old_draft.json"

test "a draft that an older page stored can be continued" with test_tabs {
  play(() => {
    tab = joined("ann").open_tab("/write")
    tab.store(:unsent, "stet-draft/10f79fff-8440-46f3-b9ce-93da92da6899", old_draft)
    tab.reload()
    expect tab.value("Step 2 letters") == "pet"
    tab.click("Post for testing")
    expect tab.is_visible("Join CAR + PET")
  })
}

test "the Guide has an example of each step that she can add" with test_tabs {
  play(() => {
    tab = joined("ann").open_tab("/write")
    kinds = tab.texts(css(`[aria-label="Add a step"] button`))
    tab.click("Guide")
    expect kinds.size == 10 and tab.texts(css(".kinds strong")) == kinds
    expect tab.count(css(".kinds small")) == 10 and tab.is_visible("LAN out of PLANET makes PET")
  })
}

test "a long quote fits a phone, and so does a complaint about it" with test_tabs {
  browser_only()
  play(() => {
    (ann, id) = posted(entry: international())
    tab = ann.open_tab("/clues/{id}")
    tab.resize(320, 640)
    expect not tab.overflows_horizontally(css("main"))
    tab.click("Rework")
    tab.click("Remove step 2")
    tab.click("Reverse")
    tab.click("Post for testing")
    expect not tab.overflows_horizontally(css("main"))
  })
}

test "My clues has her own, newest first, with how each is doing" with test_tabs {
  play(() => {
    (ann, id) = posted()
    bo = tester("bo", id, hints: 1, guesses: ["planet"])
    _ = tester("cy", id, guesses: ["planet"])
    tester("di", id).send(Server.solving.give_up(id))
    for _ in 0..4 { bo.send(Server.comments.add(id, "Nice.")) }
    wait(1h)
    _ = (post_scrambled_star(ann, "Mad rats"), post_scrambled_star(bo, "Not hers"))

    expect ann.open_tab("/mine").texts(css("tbody tr")) == [
      "Mad rats STAR Unrated 0 0 0 now",
      "Favourite swallows network, for example Mars PLANET Tricky 2 1 4 1 hour ago",
    ]
    expect joined("ed").open_tab("/mine").has_text(css(".empty"), "Post a clue")
  })
}

test "a reworked clue is a new one, and only its author can start from it" with test_tabs {
  play(() => {
    (ann, id) = posted()
    bo = tester("bo", id, guesses: ["planet"])
    expect bo.send(Server.clues.to_rework(id)) fails e and e.kind is :forbidden
    expect not bo.open_tab("/clues/{id}").is_visible("Rework")

    tab = ann.open_tab("/clues/{id}")
    tab.click("Rework")
    tab.type("Clue", "Favourite swallows network for a world")
    tab.type("Definition (optional)", "world")
    tab.click("Post for testing")
    expect tab.is_visible("Unrated") and tab.is_visible("Put LAN inside PET (“swallows”)")
    expect ann.send(Server.clues.mine()).map(clue => clue.solves) == [1, 0]
    tab.click("My clues")
    expect tab.count(css(".unposted")) == 0
  })
}

test "an unposted rework can still be read after its clue is deleted" with test_tabs {
  play(() => {
    (ann, id) = posted()
    tab = ann.open_tab("/clues/{id}")
    tab.click("Rework")
    tab.type("Clue", "Favourite swallows network for a world")
    wait(2s)
    tab.back()
    tab.click("Delete clue")
    tab.click("Delete")
    tab.visit("/write/{id}")
    expect tab.screen().contains("Favourite swallows network for a world")
  })
}

test "My clues leads to any clue that she typed and didn't post, however she left it"
    with test_tabs {
  play(() => {
    (ann, id) = posted()
    tab = ann.open_tab(each("/write", "/write/{id}"))
    tab.type("Clue", "A better idea")
    wait(2s)
    if each(true, false) { tab.close() } else { tab.click("Solve") }
    if each(true, false) { ann.send(Server.clues.delete(id)) }

    later = ann.open_tab("/mine")
    later.click(css(".unposted a"))
    expect later.screen().contains("A better idea")
    later.click("Discard")
    later.click("My clues")
    expect later.count(css(".unposted a")) == 0
  })
}

test "her draft isn't shown to the next member who uses her browser" with test_tabs {
  play(() => {
    ((ann, id), _) = (posted(), joined("bo"))
    tab = ann.open_tab("/write/{id}")
    tab.type("Clue", "A better idea")
    wait(2s)
    tab.click("Sign out")
    sign_in_by_form(tab, "bo", "a-password")
    tab.click("My clues")
    expect tab.count(css(".unposted")) == 0
    tab.visit("/write/{id}")
    expect tab.is_visible("Only a clue's author can do that.")
    expect not tab.screen().contains("A better idea")
  })
}

test "a closed clue stays with those who had begun it, and takes nobody new" with test_tabs {
  play(() => {
    (ann, id) = posted()
    (bo, cy, tab) = (tester("bo", id, hints: 1), joined("cy"), ann.open_tab("/clues/{id}"))
    expect bo.send(Server.clues.set_closed(id, true)) fails e and e.kind is :forbidden
    tab.click("Close to new solvers")
    expect ann.open_tab("/mine").is_visible("Closed")

    expect bo.send(Server.solving.guess(id, "planet"))
    expect cy.send(Server.board.list()).waiting == 0
    expect cy.send(Server.solving.give_up(id)) fails e
      and e.message.contains("has closed this clue")
    expect cy.open_tab("/clues/{id}").is_visible("The author has closed this clue to new solvers.")
    tab.click("Reopen")
    cy.send(Server.solving.give_up(id))
  })
}

test "an author deletes a clue that nobody has tried" with test_tabs {
  play(() => {
    (ann, id) = posted()
    ann.send(Server.comments.add(id, "To fix."))
    bo = joined("bo")
    expect bo.send(Server.clues.delete(id)) fails e and e.kind is :forbidden

    tab = ann.open_tab("/clues/{id}")
    tab.click("Delete clue")
    tab.click("Delete")
    expect tab.address() == "/mine" and tab.has_text(css(".empty"), "Post a clue")
    expect bo.send(Server.solving.guess(id, "planet")) fails e and e.message.contains("deleted")
  })
}

test "a solver who begins while the author is deciding keeps the clue from being deleted"
    with test_tabs {
  play(() => {
    (ann, id) = posted()
    tab = ann.open_tab("/clues/{id}")
    tab.click("Delete clue")
    _ = tester("bo", id, hints: 1)
    tab.click("Delete")
    expect tab.has_text(css("body"), "Someone has tried this clue")
    expect not tab.is_visible("Delete clue") and ann.send(Server.clues.mine()).size == 1
  })
}
