// A constructor's list of her own clues, and reworking one of them.
import test_tabs { css, wait }
import server/scenarios
import ../share/samples { picked_star }
import ./clues
import ./comments
import ./helpers/posts { post_scrambled_star, posted, tester }
import ./helpers/users { joined }
import ./main { play }
import ./solving

with scenarios

test "My clues has her own, newest first, with how each is doing" with test_tabs {
  play(() => {
    (ann, id) = posted()
    bo = tester("bo", id, hints: 1, guesses: ["planet"])
    _ = tester("cy", id, guesses: ["planet"])
    tester("di", id).send(Server.solving.give_up(id))
    for _ in 0..4 { bo.send(Server.comments.add(id, "Nice.")) }
    wait(1h)
    _ = (post_scrambled_star(ann, "Mad rats"), post_scrambled_star(bo, "Not hers"))

    expect ann.open_tab("/mine").texts(css("tbody tr")) == [
      "Mad rats STAR Unrated 0 0 0 now",
      "Favourite swallows network, for example Mars PLANET Tricky 2 1 4 1 hour ago",
    ]
    expect joined("ed").open_tab("/mine").has_text(css(".empty"), "Post a clue")
  })
}

test "a reworked clue is a new one, and only its author can start from it" with test_tabs {
  play(() => {
    (ann, id) = posted()
    bo = tester("bo", id, guesses: ["planet"])
    expect bo.send(Server.clues.to_rework(id)) fails e and e.kind is :forbidden
    expect not bo.open_tab("/clues/{id}").is_visible("Rework")

    tab = ann.open_tab("/clues/{id}")
    tab.click("Rework")
    tab.type("Clue", "Favourite swallows network for a world")
    tab.type("Definition (optional)", "world")
    tab.click("Post for testing")
    expect tab.is_visible("Unrated") and tab.is_visible("Put LAN inside PET (“swallows”)")
    expect ann.send(Server.clues.mine()).map(clue => clue.solves) == [1, 0]
    tab.click("My clues")
    expect tab.count(css(".unposted")) == 0
  })
}

test "a rework is refused if its quote is no longer in the clue" with test_tabs {
  play(() => {
    (ann, id) = posted(entry: picked_star())
    tab = ann.open_tab("/clues/{id}")
    expect tab.is_visible("Take the first letters of “some troupe adore rising”")
    tab.click("Rework")
    expect tab.is_visible("Every letter checks out.")
    tab.type("Clue", "Leaders of some group adore rising celebrity")
    expect tab.texts(css(".step .warning"))
      == ["This Quote isn't in the clue.", "This needs the piece from step 1."]
    expect tab.texts(css("aside .alert")) == ["Step 1: This Quote isn't in the clue."]
    tab.click("Post for testing")
    expect tab.address() == "/write/{id}" and ann.send(Server.clues.mine()).size == 1
  })
}
