// Checks that members' names fit wherever they're shown. That takes a real layout, so run it with
// `stet test src/names.tests --browser`.
import test_tabs { BrowserTab, browser_only, css }
import server/scenarios
import ../share/samples { planet }
import ./account { UserName }
import ./clues
import ./comments
import ./helpers/users { invited, signed_in }
import ./main { play }
import ./solving

with scenarios, test_tabs

// At each width, nothing spills sideways, and each of these controls is whole and uncovered.
fn check_fits(tab: BrowserTab, controls: [Str]) {
  for width in [320, 390, 800, 1200] {
    tab.resize(width, 800)
    expect not tab.overflows_horizontally(css("html, header, main, .card, li, dialog, .toast"))
    for control in controls {
      box = tab.bounding_box(control)
      expect box.x >= 0.0 and box.x + box.width <= F64(width)
      expect not tab.overflows_horizontally(control)

      // This fails if something else is at that point.
      for x in [4.0, box.width / 2.0, box.width - 4.0] {
        tab.point_at(control, x, box.height / 2.0)
      }
    }
  }
}

// She posts a clue with a note, solves one of Bo's and comments on it, and is then cleared.
fn check_every_page(name: UserName) {
  ((bo, _), (cy, _)) = (invited("bo"), invited("cy", shown_as: name))
  (his, hers) = (bo.send(Server.clues.post(planet())), cy.send(Server.clues.post(planet())))
  expect cy.send(Server.solving.guess(his, "planet"))
  cy.send(Server.comments.add(his, "Neat."))

  tab = bo.open_tab("/")
  check_fits(tab, ["Sign out"])
  tab.visit("/clues/{hers}")
  check_fits(tab, ["Guess", "Give up"])
  bo.send(Server.solving.give_up(hers))
  tab.reload()
  expect tab.is_visible(css(".note"))
  check_fits(tab, ["Add comment"])
  tab.visit("/clues/{his}")
  check_fits(tab, [css(".thread button"), "Add comment"])

  own = cy.open_tab("/")
  for address in [
    Text("/"),
    "/write",
    "/mine",
    "/guide",
    "/account",
    "/clues/{hers}",
    "/clues/{his}",
  ] {
    own.visit(address)
    check_fits(own, ["Sign out", "Your account", "Guide"])
  }

  office = signed_in("admin").open_tab("/people")
  check_fits(office, ["Disable cy@example.com"])
  office.click("Disable cy@example.com")
  office.click("Clear posts by cy@example.com")
  check_fits(office, ["Cancel", css("dialog button", text: "Clear posts")])
  office.click(css("dialog button", text: "Clear posts"))
  office.hover("Dismiss")  // so that the toast stays
  check_fits(office, ["Dismiss"])
}

test "a long name neither covers a control nor makes a page scroll sideways" {
  browser_only()
  set_time_limit(5m)
  name = each(
    "W".repeat(100),
    "Margaret Featherstonehaugh",
    "margaret.featherstonehaugh.crosswordsociety.example.org",
  )
  play(() => check_every_page(name))
}

test "the longest name of each kind fits everywhere" {
  browser_only()
  set_time_limit(10m)

  // Words, lines, emoji, a script with no spaces, one that runs leftward, and a pile of accents.
  piece = each("Wm ", "W\n", "🧩", "字", "ش", "\u{301}")
  name = "W{piece.repeat(99 / piece.char_count())}"
  play(() => check_every_page(UserName.of(name) else panic("it has 100 characters at most")))
}
