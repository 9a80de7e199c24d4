import test_tabs { css }
import server/scenarios
import ./comments
import ./main { play }
import ./people { invited }
import ./solving { posted, tester }
import ./clues
import ./board

test "staff take a clue down, and restore it with its results" with scenarios, test_tabs {
  play(() => {
    (ann, id) = posted()
    bo = tester("bo", id, guesses: ["planet"])
    desk = invited("sam", :staff).0.open_tab("/clues/{id}")
    desk.click("Take this clue down")
    expect not desk.is_visible("How it works")

    expect bo.send(Server.solving.page(id)) fails e and e.message.contains("taken this clue down")
    expect bo.send(Server.comments.list(id)) fails e and e.kind is :forbidden
    expect tester("cy", id).send(Server.solving.give_up(id)) fails e and e.kind is :forbidden
    expect bo.open_tab("/").texts(css("[role=tab]"))
      == ["New to you (0)", "Started (0)", "Finished (0)"]

    expect ann.open_tab("/mine").is_visible("Taken down")
    expect not ann.open_tab("/clues/{id}").is_visible("Restore this clue")
    expect ann.send(Server.moderation.set_taken_down(id, false)) fails e and e.kind is :forbidden

    desk.click("Solve")
    desk.click("Taken down (1)")
    desk.click(css(".cards a"))
    desk.click("Restore this clue")
    expect bo.send(Server.solving.page(id)).card.results == 1
  })
}

test "an author can't keep staff from her clue by closing it" with scenarios, test_tabs {
  play(() => {
    (ann, id) = posted()
    (bo, (sam, _)) = (tester("bo", id, hints: 1), invited("sam", :staff))
    ann.send(Server.clues.set_closed(id, true))
    expect sam.send(Server.board.list()).waiting == 0

    desk = sam.open_tab("/clues/{id}")
    expect desk.is_visible("The author has closed this clue to new solvers.")
    expect not desk.is_visible("Guess") and not desk.is_visible("Give up")
    desk.click("Take this clue down")
    expect bo.send(Server.solving.page(id)) fails e and e.message.contains("taken this clue down")
    desk.click("Restore this clue")
    expect desk.is_visible("Take this clue down") and bo.send(Server.solving.guess(id, "planet"))
  })
}

test "staff can't begin a closed clue, even while it's taken down" with scenarios {
  play(() => {
    (ann, id) = posted()
    (sam, _) = invited("sam", :staff)
    sam.send(Server.moderation.set_taken_down(id, each(true, false)))
    ann.send(Server.clues.set_closed(id, true))
    expect sam.send(Server.solving.give_up(id)) fails e and e.message.contains("has closed")
    expect sam.send(Server.solving.uncover(id, 1)) fails e and e.message.contains("has closed")
    expect sam.send(Server.solving.guess(id, "planet")) fails e and e.message.contains("has closed")
  })
}
