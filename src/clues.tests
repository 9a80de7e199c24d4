import tasks
import test_tabs { css }
import server/scenarios { anonymous, kill, start }
import ../share/samples { planet }
import ./comments
import ./helpers/posts { posted, tester }
import ./helpers/users { joined, sign_in_by_form }
import ./main { play }
import ./board
import ./solving

with scenarios

// ## Posting

test "a sound clue goes on the board, with its answer blanked out" {
  play(() => {
    _ = joined("ann").send(Server.clues.post(planet()))
    [card] = joined("bo").send(Server.board.list()).cards else panic("one was posted")
    expect (card.author, card.pattern) == ("ann", "______")
  })
}

test "the server refuses a recipe that misses its answer, whatever the page did" {
  play(() => {
    ann = joined("ann")
    expect ann.send(Server.clues.post(Entry { ..planet(), answer: "plants" })) fails e
      and e.message == "Step 3: The recipe makes PLANET and not PLANTS: it has E in place of S."
    expect anonymous().send(Server.clues.post(planet())) fails e and e.kind is :signed_out
    expect joined("bo").send(Server.board.list()).cards.is_empty()
  })
}

test "a clue is posted once, even if it's sent again after the server is killed" {
  play(() => {
    ann = joined("ann")
    same_call = ann.with_header("idempotency-key", "k1")
    id = same_call.send(Server.clues.post(planet()))
    kill()
    start([])
    expect same_call.send(Server.clues.post(planet())) == id
    expect joined("bo").send(Server.board.list()).cards.size == 1
  })
}

// ## Closing and deleting

test "a closed clue stays with those who had begun it, and takes nobody new" with test_tabs {
  play(() => {
    (ann, id) = posted()
    (bo, cy, tab) = (tester("bo", id, hints: 1), joined("cy"), ann.open_tab("/clues/{id}"))
    expect bo.send(Server.clues.set_closed(id, true)) fails e and e.kind is :forbidden
    tab.click("Close to new solvers")
    expect ann.open_tab("/mine").is_visible("Closed")

    expect bo.send(Server.solving.guess(id, "planet"))
    expect cy.send(Server.board.list()).waiting == 0
    expect cy.send(Server.solving.give_up(id)) fails e
      and e.message.contains("has closed this clue")
    expect cy.open_tab("/clues/{id}").is_visible("The author has closed this clue to new solvers.")
    tab.click("Reopen")
    cy.send(Server.solving.give_up(id))
  })
}

test "an author deletes a clue that nobody has tried" with test_tabs {
  play(() => {
    (ann, id) = posted()
    ann.send(Server.comments.add(id, "To fix."))
    bo = joined("bo")
    expect bo.send(Server.clues.delete(id)) fails e and e.kind is :forbidden

    tab = ann.open_tab("/clues/{id}")
    tab.click("Delete clue")
    tab.click("Delete")
    expect tab.address() == "/mine" and tab.has_text(css(".empty"), "Post a clue")
    expect bo.send(Server.solving.guess(id, "planet")) fails e and e.message.contains("deleted")
  })
}

test "a solver who begins while the author is deciding keeps the clue from being deleted"
    with test_tabs {
  play(() => {
    (ann, id) = posted()
    tab = ann.open_tab("/clues/{id}")
    tab.click("Delete clue")
    _ = tester("bo", id, hints: 1)
    tab.click("Delete")
    expect tab.has_text(css("body"), "Someone has tried this clue")
    expect not tab.is_visible("Delete clue") and ann.send(Server.clues.mine()).size == 1
  })
}

test "of a delete and a first move that are sent at once, just one works" {
  play(() => {
    (ann, id) = posted()
    bo = joined("bo")
    simulate(only: [], () => {
      statuses = tasks.map_index(2, i => {
        if i == 0 {
          ann.post_call(Server.clues.delete(id)).status()
        } else {
          bo.post_call(Server.solving.give_up(id)).status()
        }
      })

      give_ups = ann.send(Server.clues.mine()).map(clue => clue.give_ups)
      expect if give_ups.is_empty() {
        statuses == [200, 404]
      } else {
        statuses == [403, 200] and give_ups == [1]
      }
    })
  })
}
