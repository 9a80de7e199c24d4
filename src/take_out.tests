// Who chooses a Take out's place in the composer. take_out_model.tests tries other orders of
// typing.
import test_tabs { BrowserTab, css, wait }
import server/scenarios
import ./helpers/forms { load_old_draft, place_in }
import ./helpers/users { joined }
import ./main { play }

with scenarios

fn write_take_out(tab: BrowserTab, first: Str, second: Str, answer: Str) {
  tab.type("Clue", "Fruit loses girl in veto")
  tab.type("Answer", answer)
  tab.type("Step 1 letters", first)
  tab.click("Word")
  tab.type("Step 2 letters", second)
  tab.click("Take out")
}

test "a take-out starts at the first place that makes the answer, or else the first"
    with test_tabs {
  play(() => {
    tab = joined("ann").open_tab("/write")
    (first, second, answer, after) = each(
      ("banana", "ana", "ban", "3"),
      ("ana", "banana", "ban", "3"),
      ("banana", "ana", "nab", "1"),
      ("banana", "ana", "", "1"),
    )
    write_take_out(tab, first, second, answer)
    expect tab.texts(css(`[aria-label="Step 3 position"] option`))
      == ["B(ANA)NA → BNA", "BAN(ANA) → BAN"]
    expect tab.value("Step 3 position") == after
  })
}

test "a take-out's place is chosen again when its pieces change" with test_tabs {
  play(() => {
    tab = joined("ann").open_tab("/write")
    write_take_out(tab, "banana", "", "ban")
    tab.type("Step 2 letters", "pan")
    expect tab.texts(css(".step .warning")) == ["PAN isn't an unbroken run in BANANA."]
    tab.type("Step 2 letters", "ana")
    expect tab.is_visible("Every letter checks out.")

    tab.type("Step 3 position", "B(ANA)NA → BNA")
    for piece in ["Choose…", "2. ANA"] { tab.type("Step 3 piece 1", piece) }
    expect tab.value("Step 3 position") == "3"
  })
}

test "a take-out finds its place though its letters, or the answer, are typed last" with test_tabs {
  play(() => {
    tab = joined("ann").open_tab("/write")
    (whole, run, answer, place) =
      each(("stars", "s", "star", "STAR(S) → STAR"), ("banana", "ana", "ban", "BAN(ANA) → BAN"))
    if each(true, false) {
      write_take_out(tab, whole, "", answer)
      tab.type("Step 2 letters", run)
    } else {
      write_take_out(tab, whole, run, "")
      tab.type("Answer", answer)
    }

    expect place_in(tab) == place and tab.is_visible("Every letter checks out.")
  })
}

test "a place that she picked stays when she edits the clue, retypes the answer or reloads"
    with test_tabs {
  play(() => {
    tab = joined("ann").open_tab("/write")
    write_take_out(tab, "banana", "", "ban")
    tab.type("Step 2 letters", "ana")
    tab.type("Step 3 position", "B(ANA)NA → BNA")
    for _ in 0..2 {
      tab.type("Clue", "Veto fruit without girl")
      tab.type("Answer", "ban")
      expect place_in(tab) == "B(ANA)NA → BNA"
      wait(2s)
      tab.reload()
      expect place_in(tab) == "B(ANA)NA → BNA"
    }
  })
}

test "a picked place outlasts retyping a clue that its pieces are quoted from" with test_tabs {
  play(() => {
    tab = joined("ann").open_tab("/write")
    tab.type("Clue", "Banana loses girl in veto")
    tab.type("Answer", "ban")
    tab.click("Quote")
    tab.type("Step 1 words", "banana")
    tab.click("Word")
    tab.type("Step 2 letters", "ana")
    tab.click("Take out")
    tab.type("Step 3 position", "B(ANA)NA → BNA")
    tab.type("Clue", "Girl leaves banana in veto")
    expect place_in(tab) == "B(ANA)NA → BNA"
  })
}

test "a rework and its draft keep a take-out's place" with test_tabs {
  play(() => {
    tab = joined("ann").open_tab("/write")
    write_take_out(tab, "banana", "ana", "ban")
    tab.click("Post for testing")
    expect tab.is_visible("Take ANA out of BANANA")
    tab.click("Rework")
    expect tab.value("Step 3 position") == "3"
    tab.reload()
    tab.type("Answer", "bna")
    expect tab.value("Step 3 position") == "3"

    tab.type("Step 3 position", "B(ANA)NA → BNA")
    wait(2s)
    tab.reload()
    expect tab.value("Step 3 position") == "1"
  })
}

// The page of commit 62395bf stored these, for ANA out of BANANA and the answer BAN.
const unpicked_draft: Str = embed "old_drafts/unpicked_take_out.json"
const picked_draft: Str = embed "old_drafts/picked_take_out.json"

test "an older page's draft follows the answer if she hadn't picked a place" with test_tabs {
  play(() => {
    tab = joined("ann").open_tab("/write")
    load_old_draft(tab, unpicked_draft)
    expect place_in(tab) == "BAN(ANA) → BAN"
    tab.type("Answer", "BNA")
    expect place_in(tab) == "B(ANA)NA → BNA"
  })
}

test "an older page's draft keeps a place that she had picked" with test_tabs {
  play(() => {
    tab = joined("ann").open_tab("/write")
    load_old_draft(tab, picked_draft)
    expect tab.value("Answer") == "BAN" and place_in(tab) == "B(ANA)NA → BNA"
    tab.type("Answer", "ban")
    expect place_in(tab) == "B(ANA)NA → BNA"
  })
}
