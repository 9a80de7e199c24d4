// Clues that have been typed and not posted, which stay on the device.
import test_tabs { css, wait }
import server/scenarios
import ./board
import ./clues
import ./helpers/forms { load_old_draft, write_planet }
import ./helpers/posts { posted }
import ./helpers/users { joined, sign_in_by_form }
import ./main { play }

with scenarios

test "a draft outlasts a reload, and is posted once though a reply is lost" with test_tabs {
  play(() => {
    ann = joined("ann")
    tab = ann.open_tab("/write")
    write_planet(tab)
    wait(2s)
    tab.reload()
    expect tab.value("Step 3 cue") == "swallows"
    tab.set_network(:lost_reply(1))
    tab.click("Post for testing")
    wait(45s)
    expect joined("bo").send(Server.board.list()).cards.size == 1
  })
}

// The page of commit 2bf61b7 stored this, for CAR, PET and a Join.
const old_draft: Str = embed "old_drafts/join.json"

test "a draft that an older page stored can be continued" with test_tabs {
  play(() => {
    tab = joined("ann").open_tab("/write")
    load_old_draft(tab, old_draft)
    expect tab.value("Step 2 letters") == "pet"
    tab.click("Post for testing")
    expect tab.is_visible("Join CAR + PET")
  })
}

test "an unposted rework can still be read after its clue is deleted" with test_tabs {
  play(() => {
    (ann, id) = posted()
    tab = ann.open_tab("/clues/{id}")
    tab.click("Rework")
    tab.type("Clue", "Favourite swallows network for a world")
    wait(2s)
    tab.back()
    tab.click("Delete clue")
    tab.click("Delete")
    tab.visit("/write/{id}")
    expect tab.screen().contains("Favourite swallows network for a world")
  })
}

test "My clues leads to any clue that she typed and didn't post, however she left it"
    with test_tabs {
  play(() => {
    (ann, id) = posted()
    tab = ann.open_tab(each("/write", "/write/{id}"))
    tab.type("Clue", "A better idea")
    wait(2s)
    if each(true, false) { tab.close() } else { tab.click("Solve") }
    if each(true, false) { ann.send(Server.clues.delete(id)) }

    later = ann.open_tab("/mine")
    later.click(css(".unposted a"))
    expect later.screen().contains("A better idea")
    later.click("Discard")
    later.click("My clues")
    expect later.count(css(".unposted a")) == 0
  })
}

test "her draft isn't shown to the next member who uses her browser" with test_tabs {
  play(() => {
    ((ann, id), _) = (posted(), joined("bo"))
    tab = ann.open_tab("/write/{id}")
    tab.type("Clue", "A better idea")
    wait(2s)
    tab.click("Sign out")
    sign_in_by_form(tab, "bo", "a-password")
    tab.click("My clues")
    expect tab.count(css(".unposted")) == 0
    tab.visit("/write/{id}")
    expect tab.is_visible("Only a clue's author can do that.")
    expect not tab.screen().contains("A better idea")
  })
}
