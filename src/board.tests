import test_tabs { BrowserTab, browser_only, css, open_tab, wait }
import server/scenarios { TestClient, anonymous }
import ../share/entries { Entry }
import ../share/samples { anagram, carpet, planet }
import ./clues
import ./helpers/posts { post_scrambled_star, posted, tester }
import ./helpers/users { join_by_form, joined, signed_in }
import ./main { play }
import ./moderation
import ./reports
import ./solving

fn listed(tab: BrowserTab) -> Text { tab.texts(css(".cards .clue")).join(" ").replace(" (4)", "") }

test "a newcomer finds an empty board, and a sign-out clears every tab" with scenarios, test_tabs {
  play(() => {
    tab = open_tab("/")
    expect tab.is_visible("Put WAR inside COD (“inside”)")
    join_by_form(tab, "ann")
    expect tab.is_visible("No clues are waiting for you.")
    open_tab("/").click("Sign out")
    expect tab.is_visible("Sign in") and not tab.is_visible("Clues to test")
  })
}

test "the guide gives each level's range" with scenarios, test_tabs {
  play(() => {
    expect joined("ann").open_tab("/guide").texts(css(".levels .end"))
      == ["0 to 19", "20 to 39", "40 to 59", "60 to 79", "80 to 100"]
  })
}

test "a visitor sees no clues" with scenarios {
  play(() => {
    expect anonymous().send(Server.board.list()) fails e and e.kind is :signed_out
  })
}

test "each of other people's clues is on the shelf for how far she has got"
    with scenarios, test_tabs {
  play(() => {
    (ann, bo) = (joined("ann"), joined("bo"))
    ids = ["A", "B", "C", "D", "E", "F"].map(text => post_scrambled_star(ann, text))
    _ = post_scrambled_star(bo, "Mine")
    bo.send(Server.solving.uncover(ids[0], 1))
    _ = bo.send(Server.solving.guess(ids[1], "star"))
    bo.send(Server.solving.give_up(ids[2]))
    _ = tester("cy", ids[2], guesses: ["star"])

    tab = bo.open_tab("/")
    expect tab.texts(css("[role=tab]")) == ["New to you (3)", "Started (1)", "Finished (2)"]
    expect listed(tab) == "F E D"
    tab.click("Started (1)")
    expect listed(tab) == "A"
    tab.click("Finished (2)")
    expect tab.texts(css(".figures"))
      == ["Gentle Solved by 1 of 1 You solved it", "Tricky Solved by 1 of 2 You gave up"]

    tab.visit("/clues/{ids[1]}")
    tab.click("Next clue")
    expect tab.address() == "/clues/{ids[5]}"
  })
}

test "the board can be put in order, and searched" with scenarios, test_tabs {
  play(() => {
    ann = joined("ann")
    (hard, _, easy) = (
      post_scrambled_star(ann, "Hard"),
      post_scrambled_star(ann, "Fresh"),
      post_scrambled_star(joined("Zed"), "Easy"),
    )
    tester("bo", hard).send(Server.solving.give_up(hard))
    _ = (tester("cy", easy, guesses: ["star"]), tester("di", easy, guesses: ["star"]))

    tab = joined("ed").open_tab("/")
    expect listed(tab) == "Fresh Hard Easy"
    for (order, expected) in [
      ("Newest", "Easy Fresh Hard"), ("Easiest", "Easy Hard Fresh"), ("Hardest", "Hard Easy Fresh"),
    ] {
      tab.type("Order", order)
      expect listed(tab) == expected
    }

    for (search, expected) in [("zed", "Easy"), ("ANN frésh", "Fresh"), ("star", "")] {
      tab.type("Search", search)
      wait(1s)
      expect listed(tab) == expected
    }
  })
}

test "the second page starts where the first one ends" with scenarios, test_tabs {
  play(() => {
    ann = joined("ann")
    for number in 1..=22 { _ = post_scrambled_star(ann, "{number}") }
    tab = joined("bo").open_tab("/")
    expect listed(tab).starts_with("22 21") and listed(tab).ends_with("4 3")
    tab.visit(each("/?page=2", "/?page=99"))
    expect listed(tab) == "2 1"
  })
}

test "a page before the first gives the first" with scenarios, test_tabs {
  play(() => {
    ann = joined("ann")
    for number in 1..=20 { _ = post_scrambled_star(ann, "{number}") }
    _ = post_scrambled_star(ann, "Mad rats")
    (bo, page) = (joined("bo"), each(0, -3))
    expect bo.send(Server.board.list(page: page)) == bo.send(Server.board.list(page: 1))
    expect listed(bo.open_tab("/?page={page}")).starts_with("Mad rats 20 19")
  })
}

test "only the first 200 bytes of a search are read" with scenarios {
  play(() => {
    _ = post_scrambled_star(joined("ann"), "Mad rats")
    bo = joined("bo")
    expect bo.send(Server.board.list(search: "rats ".repeat(40) + "zebra")).cards.size == 1
    expect bo.send(Server.board.list(search: "rats ".repeat(39) + "zebra")).cards.is_empty()
  })
}

// ## Finding a clue by its answer

// Ann and Cy post five clues. Bo gives up on STAR, and solves the rest. Returns Ann and Bo.
fn five_finished() -> (TestClient, TestClient) {
  (ann, bo, cy) = (joined("ann"), joined("bo"), joined("cy"))
  for (author, entry) in [
    (copy ann, Entry { ..carpet(), text: "Vehicle and favourite floor covering" }),
    (copy ann, anagram("Mice care about a treat", "mice care", "ice cream")),
    (copy cy, anagram("Mad rats, a celebrity", "rats", "star")),
    (copy cy, anagram("Face upset in bistro", "face", "café")),
    (copy cy, anagram("Carpet turned into a Scottish cap", "mat", "tam")),
  ] {
    id = author.send(Server.clues.post(entry))
    if entry.answer == "star" {
      bo.send(Server.solving.give_up(id))
    } else {
      expect bo.send(Server.solving.guess(id, entry.answer))
    }
  }

  (ann, bo)
}

// Gives each card's first word, and then the answer that it shows, as in "Mad: STAR".
fn search_for(tab: BrowserTab, search: Str) -> Text {
  tab.type("Search", search)
  wait(1s)
  var found = List<Text>()
  for index, clue in tab.texts(css(".cards .clue")) {
    shown = tab.texts(css(".cards li:nth-child({index + 1}) .clue + .answer"))
    found.push(([Text(clue.cut(' ').0)] + shown).join(": "))
  }

  found.join(", ")
}

test "a search finds finished clues by their answers, and shows the answers that it matched"
    with scenarios, test_tabs {
  play(() => {
    (_, bo) = five_finished()
    tab = bo.open_tab("/?shelf=finished&order=newest")
    expect tab.attribute("Search", "placeholder") == "Search clues, answers or authors"
    for (search, expected) in [
      ("carpet", "Carpet, Vehicle: CARPET"),
      ("star", "Mad: STAR"),
      ("icecream", "Mice: ICE CREAM"),
      ("ice-cream", "Mice: ICE CREAM"),
      ("ICE CREAM", "Mice: ICE CREAM"),
      ("ecre", "Mice: ICE CREAM"),
      ("cafe", "Face: CAFE"),
      ("CAFÉ!", "Face: CAFE"),
      ("s.t'a’r?", "Mad: STAR"),
      ("car", "Carpet, Mice, Vehicle: CARPET"),
      ("mice ice", "Mice: ICE CREAM"),  // Both words are in the clue, and one is in the answer too.
      ("carpets", ""),
      ("crpt", ""),
      ("ann carpet", "Vehicle: CARPET"),
      ("cy carpet", "Carpet"),
      ("carpet star", ""),
      (",", "Mad"),
      ("-", ""),
      ("star1", ""),
      ("starж", ""),
      ("", "Carpet, Face, Mad, Mice, Vehicle"),
    ] {
      expect (search, search_for(tab, search)) == (search, expected)
      expect tab.is_visible("Finished (5)")
    }
  })
}

test "clues that are found by their answers come in pages" with scenarios, test_tabs {
  play(() => {
    (ann, bo) = five_finished()
    entry = Entry { ..planet(), text: "Favourite swallows network", definition: "" }
    for _ in 0..22 {
      expect bo.send(Server.solving.guess(ann.send(Server.clues.post(entry)), "planet"))
    }

    tab = bo.open_tab("/?shelf=finished&order=newest")
    for (page, size) in [(1, 20), (2, 2)] {
      tab.visit("/?shelf=finished&order=newest&search=planet&page={page}")
      expect tab.count(css(".cards li")) == size and tab.is_visible("Finished (27)")
      expect tab.texts(css(".answer")) == List.filled(size, "PLANET")
    }
  })
}

test "an answer finds nothing until she has finished its clue, even for an admin"
    with scenarios, test_tabs {
  play(() => {
    (ann, id) = posted(entry: anagram("Mad rats", "rats", "st-ar"))
    _ = tester("bo", post_scrambled_star(ann, "Solved by Bo"), guesses: ["star"])
    admin = signed_in("admin")
    _ = admin.send(Server.solving.guess(post_scrambled_star(ann, "Solved by the admin"), "star"))
    is_begun = each(false, true)
    if is_begun { admin.send(Server.solving.uncover(id, 1)) }
    is_down = each(false, true)
    admin.send(Server.moderation.set_taken_down(id, is_down))

    shelf = if is_down { "taken_down" } else if is_begun { "started" } else { "waiting" }
    tab = admin.open_tab("/?shelf={shelf}")
    for (search, expected) in [("star", ""), ("mad star", ""), ("mad a", "Mad")] {
      expect search_for(tab, search) == expected
    }

    expect not tab.received_text().contains("ST-AR")
    admin.send(Server.solving.give_up(id))
    tab.visit(if is_down { "/?shelf=taken_down" } else { "/?shelf=finished" })
    expect search_for(tab, "mad star") == "Mad: ST-AR"
  })
}

test "searching for an answer is no guess, and changes no result or rating" with scenarios {
  play(() => {
    (ann, id) = posted()
    solvers = [tester("bo", id), tester("cy", id, hints: 1), tester("di", id, guesses: ["planet"])]
    pages = solvers.map(solver => solver.send(Server.solving.page(id)))
    report = ann.send(Server.reports.of_clue(id))
    for solver in solvers {
      for shelf in Shelf.all {
        for search in ["planet", "saturn"] {
          _ = solver.send(Server.board.list(shelf: shelf, search: search))
        }
      }
    }

    expect solvers.map(solver => solver.send(Server.solving.page(id))) == pages
    expect ann.send(Server.reports.of_clue(id)) == report
  })
}

test "what the search box says fits a phone, and so does the longest answer"
    with scenarios, test_tabs {
  browser_only()
  play(() => {
    answer = "{"W".repeat(49)}M"
    (_, id) = posted(entry: anagram("Wide", "M{"W".repeat(49)}", answer))
    tab = tester("bo", id, guesses: [answer]).open_tab("/?shelf=finished")
    for width in [320, 360, 390, 430, 1280] {
      tab.resize(width, 640)

      // A placeholder is cut off without overflowing, so this types the same words.
      tab.type("Search", tab.attribute("Search", "placeholder") else panic("it has one"))
      expect not tab.overflows_horizontally("Search")
      expect search_for(tab, "wm") == "Wide: {answer}"
      expect not tab.overflows_horizontally(css("main"))
    }
  })
}
