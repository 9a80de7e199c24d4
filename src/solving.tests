import test_tabs { css }
import server/scenarios
import ../share/entries { planet }
import ./account { joined }
import ./clues
import ./main { play }

with scenarios

test "an author sees her answer, her recipe and what each word does" with test_tabs {
  play(() => {
    ann = joined("ann")
    tab = ann.open_tab("/clues/{ann.send(Server.clues.post(planet()))}")
    expect tab.texts(css("h1")) == ["Favourite swallows network, for example Mars (6)"]
    expect tab.texts(css(".steps p"))
      == ["“Favourite” gives", "“network” gives", "Put LAN inside PET (“swallows”)"]
    expect tab.texts(css(".steps .squares")) == ["P E T", "L A N", "P L A N E T"]
    expect tab.texts(css(".sheet .word-1")) == ["Favourite", "P", "E", "T"]
    expect tab.texts(css(".sheet .word-2")) == ["network", "L", "A", "N"]
    expect tab.texts(css(".signal")) == ["swallows"]
    expect tab.texts(css(".definition")) == ["for example Mars"]
  })
}

test "someone else isn't sent the solution" {
  play(() => {
    id = joined("ann").send(Server.clues.post(planet()))
    expect joined("bo").send(Server.solving.page(id)).solution is none
  })
}
