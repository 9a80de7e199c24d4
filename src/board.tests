import test_tabs { BrowserTab, css, open_tab, wait }
import server/scenarios { TestClient, anonymous }
import ../share/entries { anagram }
import ./account { join_by_form, joined }
import ./clues
import ./main { play }
import ./solving { tester }

// Posts a clue whose answer is STAR, and returns its id.
pub fn post_star(author: TestClient, text: Str) -> Text {
  author.send(Server.clues.post(anagram(text, "rats", "star")))
}

fn listed(tab: BrowserTab) -> Text { tab.texts(css(".cards .clue")).join(" ").replace(" (4)", "") }

test "a newcomer finds an empty board, and a sign-out clears every tab" with scenarios, test_tabs {
  play(() => {
    tab = open_tab("/")
    expect tab.is_visible("Put WAR inside COD (“inside”)")
    join_by_form(tab, "ann")
    expect tab.is_visible("No clues are waiting for you.")
    open_tab("/").click("Sign out")
    expect tab.is_visible("Sign in") and not tab.is_visible("Clues to test")
  })
}

test "the guide gives each level's range" with scenarios, test_tabs {
  play(() => {
    expect joined("ann").open_tab("/guide").texts(css(".levels .end"))
      == ["0 to 19", "20 to 39", "40 to 59", "60 to 79", "80 to 100"]
  })
}

test "a visitor sees no clues" with scenarios {
  play(() => {
    expect anonymous().send(Server.board.list()) fails e and e.kind is :signed_out
  })
}

test "each of other people's clues is on the shelf for how far she has got"
    with scenarios, test_tabs {
  play(() => {
    (ann, bo) = (joined("ann"), joined("bo"))
    ids = ["A", "B", "C", "D", "E", "F"].map(text => post_star(ann, text))
    _ = post_star(bo, "Mine")
    bo.send(Server.solving.uncover(ids[0], 1))
    _ = bo.send(Server.solving.guess(ids[1], "star"))
    bo.send(Server.solving.give_up(ids[2]))
    _ = tester("cy", ids[2], guesses: ["star"])

    tab = bo.open_tab("/")
    expect tab.texts(css("[role=tab]")) == ["New to you (3)", "Started (1)", "Finished (2)"]
    expect listed(tab) == "F E D"
    tab.click("Started (1)")
    expect listed(tab) == "A"
    tab.click("Finished (2)")
    expect tab.texts(css(".figures"))
      == ["Gentle Solved by 1 of 1 You solved it", "Tricky Solved by 1 of 2 You gave up"]

    tab.visit("/clues/{ids[1]}")
    tab.click("Next clue")
    expect tab.address() == "/clues/{ids[5]}"
  })
}

test "the board can be put in order, and searched" with scenarios, test_tabs {
  play(() => {
    ann = joined("ann")
    (hard, _, easy) =
      (post_star(ann, "Hard"), post_star(ann, "Fresh"), post_star(joined("Zed"), "Easy"))
    tester("bo", hard).send(Server.solving.give_up(hard))
    _ = (tester("cy", easy, guesses: ["star"]), tester("di", easy, guesses: ["star"]))

    tab = joined("ed").open_tab("/")
    expect listed(tab) == "Fresh Hard Easy"
    for (order, expected) in [
      ("Newest", "Easy Fresh Hard"), ("Easiest", "Easy Hard Fresh"), ("Hardest", "Hard Easy Fresh"),
    ] {
      tab.type("Order", order)
      expect listed(tab) == expected
    }

    for (search, expected) in [("zed", "Easy"), ("ANN frésh", "Fresh"), ("star", "")] {
      tab.type("Search", search)
      wait(1s)
      expect listed(tab) == expected
    }
  })
}

test "the second page starts where the first one ends" with scenarios, test_tabs {
  play(() => {
    ann = joined("ann")
    for number in 1..=22 { _ = post_star(ann, "{number}") }
    tab = joined("bo").open_tab("/")
    expect listed(tab).starts_with("22 21") and listed(tab).ends_with("4 3")
    tab.visit(each("/?page=2", "/?page=99"))
    expect listed(tab) == "2 1"
  })
}
