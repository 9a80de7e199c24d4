// Writing a clue on the page. A Take out's place and drafts have files of their own.
import test_tabs { BrowserTab, browser_only, css, wait }
import server/scenarios
import ../share/samples { international }
import ./helpers/forms { place_in, write_planet }
import ./helpers/posts { posted }
import ./helpers/users { joined }
import ./main { play }

with scenarios

test "a constructor builds a recipe, sees which letters are wrong, and posts it" with test_tabs {
  play(() => {
    tab = joined("ann").open_tab("/write")
    expect tab.is_disabled("Join") and tab.is_disabled("Put inside")
    write_planet(tab)
    tab.type("Step 3 position", "PE(LAN)T")
    expect tab.texts(css("[data-verdict=right]")) == ["P", "T"]
    expect tab.texts(css("[data-verdict=wrong]")) == ["E", "L", "A", "N"]
    tab.click("Post for testing")
    expect tab.address() == "/write" and tab.has_text(css("form"), "in the wrong order")

    tab.type("Step 3 position", "P(LAN)ET")
    expect tab.is_visible("Every letter checks out.")
    tab.click("Post for testing")
    expect tab.is_visible("Put LAN inside PET (“swallows”)")
    tab.click("Write")
    expect tab.value("Clue") == ""
  })
}

test "removing a step leaves a gap in the one that used it" with test_tabs {
  play(() => {
    tab = joined("ann").open_tab("/write")
    write_planet(tab)
    tab.click("Remove step 1")
    expect tab.value("Step 1 letters") == "lan"
    expect tab.is_visible("Step 2: Choose the pieces that this step uses.")
  })
}

test "removing a step clears every place where it was chosen, and no other" with test_tabs {
  play(() => {
    tab = joined("ann").open_tab("/write")
    write_planet(tab)
    chosen: [Str] = [each("1. PET", "2. LAN"), each("1. PET", "2. LAN")]
    for slot, _ in chosen { tab.type("Step 3 piece {slot + 1}", "Choose…") }
    for slot, piece in chosen { tab.type("Step 3 piece {slot + 1}", piece) }
    tab.click("Remove step 1")
    for slot, piece in chosen {
      expect tab.value("Step 2 piece {slot + 1}") == if piece == "1. PET" { "0" } else { "2" }
    }
  })
}

test "no step can be added to twenty, until she removes one" with test_tabs {
  play(() => {
    tab = joined("ann").open_tab("/write")
    for _ in 1..20 { tab.click("Word") }
    kinds = tab.texts(css(`[aria-label="Add a step"] button`))
    expect tab.count(css(".step")) == 20
    expect kinds.size == 10 and kinds.all(kind => tab.is_disabled(kind))
    tab.click("Remove step 20")
    expect not tab.is_disabled("Word") and not tab.is_disabled("Join")
  })
}

test "Enter in a field doesn't post a clue, and starting over asks first" with test_tabs {
  play(() => {
    tab = joined("ann").open_tab("/write")
    write_planet(tab)
    tab.press_in("Step 3 cue", "enter")
    tab.click("Start over")
    tab.click("Cancel")
    expect tab.address() == "/write" and tab.is_visible("Every letter checks out.")
    tab.click("Start over")
    tab.click("Discard")
    expect tab.value("Clue") == "" and tab.count(css(".step")) == 1
  })
}

// ## Warnings and enumerations

test "a constructor is warned if her clue has its answer in it" with test_tabs {
  play(() => {
    tab = joined("ann").open_tab("/write")
    write_planet(tab)
    expect not tab.is_visible("The clue has its own answer in it.")
    tab.type("Clue", "Favourite swallows network for a planet")
    expect tab.is_visible("The clue has its own answer in it.")
  })
}

// Writes a clue whose recipe reverses one word.
fn write_reversal(tab: BrowserTab, clue: Str, answer: Str) {
  tab.type("Clue", clue)
  tab.type("Answer", answer)
  tab.type("Step 1 letters", answer.bytes.reversed().utf8_lossy())
  tab.click("Reverse")
}

fn warnings_in(tab: BrowserTab) -> List<Text> { tab.texts(css("aside .warning")) }

test "brackets that aren't an enumeration stay, even through a rework" with test_tabs {
  play(() => {
    tab = joined("ann").open_tab("/write")
    clue = "Mad rats, below zero {each("(-5)", "(,4,)", "(4-)", "(1066)")}"
    write_reversal(tab, clue, "star")
    expect warnings_in(tab).is_empty()
    tab.click("Post for testing")
    expect tab.texts(css("h1")) == ["{clue} (4)"]
    tab.click("Rework")
    expect tab.value("Clue") == clue and tab.texts(css("aside .clue")) == ["{clue} (4)"]
  })
}

test "an enumeration that fits the answer is dropped without a warning" with test_tabs {
  play(() => {
    tab = joined("ann").open_tab("/write")
    (clue, answer, shown) = each(
      ("Mad rats (18) (4)", "star", "Mad rats (18) (4)"),
      ("Mice care about a treat (3,5)", "ice cream", "Mice care about a treat (3,5)"),
      ("Mice care about a treat (3, 5)", "ice cream", "Mice care about a treat (3,5)"),
      ("Mice care about a treat (3 5)", "ice cream", "Mice care about a treat (3,5)"),
      ("Lock co. (1'5)", "o'clock", "Lock co. (6)"),
      ("Ray x (1–3)", "x-ray", "Ray x (1-3)"),
    )
    write_reversal(tab, clue, answer)
    expect warnings_in(tab).is_empty()
    tab.click("Post for testing")
    expect tab.texts(css("h1")) == [Text(shown)]
  })
}

test "she's warned of an enumeration that isn't her answer's, and may still post" with test_tabs {
  play(() => {
    tab = joined("ann").open_tab("/write")
    write_reversal(tab, "Mice care about a treat (3,5)", "icecream")
    for not_an_answer in ["", "ice cr3am"] {
      tab.type("Answer", not_an_answer)
      expect warnings_in(tab).is_empty()
    }

    for (answer, own) in [("ice-cream", "(3-5)"), ("icecream", "(8)")] {
      tab.type("Answer", answer)
      expect warnings_in(tab)
        == ["You typed (3,5), but solvers will see the answer's {own} instead."]
    }

    tab.click("Post for testing")
    expect tab.texts(css("h1")) == ["Mice care about a treat (8)"]
  })
}

// ## Kinds of step

test "a join takes as many pieces as she likes" with test_tabs {
  play(() => {
    tab = joined("ann").open_tab("/write")
    tab.type("Clue", "Famous for lack of furniture")
    tab.type("Answer", "notable")
    for i, letters in ["no", "tab", "le"] {
      if i > 0 { tab.click("Word") }
      tab.type("Step {i + 1} letters", letters)
    }

    tab.click("Join")
    tab.click("Step 4: fewer pieces")
    expect tab.has_text(css("aside"), "Step 3: This piece is never used.")
    tab.click("Step 4: more pieces")
    tab.type("Step 4 piece 3", "3. LE")
    expect tab.is_visible("Every letter checks out.")
  })
}

test "a Put inside's place isn't chosen again when it no longer fits" with test_tabs {
  play(() => {
    tab = joined("ann").open_tab("/write")
    write_planet(tab)
    tab.type("Step 3 position", "PE(LAN)T")
    tab.type("Step 1 letters", "pe")
    expect place_in(tab) == "Choose…"
    expect tab.texts(css(`[aria-label="Step 3"] .warning`))
      == ["Choose a place between two letters of PE."]
  })
}

test "a constructor trims a word, and her draft and her rework keep the part" with test_tabs {
  play(() => {
    tab = joined("ann").open_tab("/write")
    tab.type("Clue", "Heartless animal is top")
    tab.type("Answer", "best")
    tab.type("Step 1 letters", "beast")
    tab.click("Trim")
    expect tab.texts(css(".struck")) == ["B"]
    tab.type("Step 2 letters", "middle letters")
    wait(2s)
    tab.reload()
    expect tab.texts(css(".struck")) == ["A"]
    tab.click("Post for testing")
    expect tab.is_visible("Remove the middle letter of BEAST")
    tab.click("Rework")
    expect tab.value("Step 2 letters") == "middle" and tab.is_visible("Every letter checks out.")
  })
}

test "a constructor scrambles a quote, which takes the place of the empty first word"
    with test_tabs {
  play(() => {
    tab = joined("ann").open_tab("/write")
    tab.type("Clue", "Dirty room, in a mess, where students sleep")
    tab.type("Answer", "dormitory")
    tab.click("Quote")
    expect tab.count(css(".step")) == 1 and tab.count(css(".step .warning")) == 0
    tab.type("Step 1 words", "irty room")
    expect tab.texts(css(".step .warning")) == ["A Quote has to be whole words of the clue."]
    tab.type("Step 1 words", "dirty room")
    expect tab.texts(css(".step .squares")) == ["D I R T Y R O O M"]
    tab.click("Scramble")
    wait(2s)
    tab.reload()
    tab.click("Post for testing")
    expect tab.texts(css(".steps p")) == ["“Dirty room” gives", "Scramble DIRTYROOM"]
    expect tab.texts(css("h1 .word-1")) == ["Dirty room"]
  })
}

test "a constructor picks letters from her quote, and sees them marked in the clue" with test_tabs {
  play(() => {
    tab = joined("ann").open_tab("/write")
    tab.type("Clue", "Groß cafe\u{301} rosé")
    tab.click("Quote")
    tab.type("Step 1 words", "cafe rose")
    tab.click("Word")
    tab.click("Pick")
    tab.click("Remove step 2")
    expect tab.texts(css("aside mark")) == ["c", "r"]
    tab.type("Step 2 letters", "last letters")
    wait(2s)
    tab.reload()
    expect tab.texts(css("aside mark")) == ["e\u{301}", "é"]
    expect tab.texts(css("aside .word-1")) == ["cafe\u{301} rosé"]
  })
}

test "a constructor finds a hidden word, and her draft and her rework keep it" with test_tabs {
  play(() => {
    tab = joined("ann").open_tab("/write")
    tab.type("Clue", "Country in Prussian hands")
    tab.type("Answer", "russia")
    tab.click("Quote")
    tab.type("Step 1 words", "prussian")
    tab.click("Hidden")
    expect tab.count(css(".step .warning")) == 0
    tab.type("Step 2 letters", "russia")
    wait(2s)
    tab.reload()
    tab.click("Post for testing")
    expect tab.texts(css("h1 mark")) == ["russia"]
    tab.click("Rework")
    expect tab.value("Step 2 letters") == "RUSSIA" and tab.is_visible("Every letter checks out.")
  })
}

test "the Guide has an example of each step that she can add" with test_tabs {
  play(() => {
    tab = joined("ann").open_tab("/write")
    kinds = tab.texts(css(`[aria-label="Add a step"] button`))
    tab.click("Guide")
    expect kinds.size == 10 and tab.texts(css(".kinds strong")) == kinds
    expect tab.count(css(".kinds small")) == 10 and tab.is_visible("LAN out of PLANET makes PET")
  })
}

test "a long quote fits a phone, and so does a complaint about it" with test_tabs {
  browser_only()
  play(() => {
    (ann, id) = posted(entry: international())
    tab = ann.open_tab("/clues/{id}")
    tab.resize(320, 640)
    expect not tab.overflows_horizontally(css("main"))
    tab.click("Rework")
    tab.click("Remove step 2")
    tab.click("Reverse")
    tab.click("Post for testing")
    expect not tab.overflows_horizontally(css("main"))
  })
}
