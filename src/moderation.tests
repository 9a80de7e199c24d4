import test_tabs { css }
import server/scenarios
import ./comments
import ./main { play }
import ./people { invited }
import ./solving { posted, tester }

test "staff take a clue down, and restore it with its results" with scenarios, test_tabs {
  play(() => {
    (ann, id) = posted()
    bo = tester("bo", id, guesses: ["planet"])
    desk = invited("sam", :staff).0.open_tab("/clues/{id}")
    desk.click("Take this clue down")
    expect not desk.is_visible("How it works")

    expect bo.send(Server.solving.page(id)) fails e and e.message.contains("taken this clue down")
    expect bo.send(Server.comments.list(id)) fails e and e.kind is :forbidden
    expect tester("cy", id).send(Server.solving.give_up(id)) fails e and e.kind is :forbidden
    expect bo.open_tab("/").texts(css("[role=tab]"))
      == ["New to you (0)", "Started (0)", "Finished (0)"]

    expect ann.open_tab("/mine").is_visible("Taken down")
    expect not ann.open_tab("/clues/{id}").is_visible("Restore this clue")
    expect ann.send(Server.moderation.set_taken_down(id, false)) fails e and e.kind is :forbidden

    desk.click("Solve")
    desk.click("Taken down (1)")
    desk.click(css(".cards a"))
    desk.click("Restore this clue")
    expect bo.send(Server.solving.page(id)).card.results == 1
  })
}
