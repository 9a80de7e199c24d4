// The rating on a clue's card.
import tasks
import test_tabs { css }
import server/scenarios { TestClient, becomes_true }
import ./helpers/posts { posted, tester }
import ./helpers/users { joined }
import ./main { play }
import ./solving

with scenarios

fn figures(member: TestClient, id: Str) -> (Int, Int, Int?) {
  card = member.send(Server.solving.page(id)).card
  (card.results, card.solves, card.rating)
}

test "a clue is rated by those who have finished it, and its author's screen keeps up"
    with test_tabs {
  play(() => {
    (ann, id) = posted()
    tab = ann.open_tab("/clues/{id}")
    _ = tester("bo", id, hints: 3, guesses: ["saturn"])
    expect figures(ann, id) == (0, 0, none) and tab.is_visible("Unrated")

    // They score 20 + 10, 100 and 0.
    _ = tester("cy", id, hints: 1, guesses: ["saturn", "planet"])
    tester("di", id, hints: 1).send(Server.solving.give_up(id))
    _ = tester("ed", id, guesses: ["planet"])
    expect figures(ann, id) == (3, 2, 43)
    expect becomes_true(15s, () => tab.is_visible("Tricky"))
    expect tab.count(css(".sheet .filled")) == 3
  })
}

test "solvers who finish at once, each in several ways, count once apiece" {
  play(() => {
    (ann, id) = posted()
    solvers = ["bo", "cy", "di"].map(name => joined(name))
    simulate(only: [], () => {
      replies = tasks.map_index(9, i => match i % 3 {
        0 => solvers[i / 3].post_call(Server.solving.give_up(id))
        else => solvers[i / 3].post_call(Server.solving.guess(id, "planet"))
      })

      expect replies.count(reply => reply.status() == 200) == 3
      solves = [1, 2, 4, 5, 7, 8].count(i => replies[i].status() == 200)
      expect figures(ann, id) == (3, solves, [100, 67, 33, 0][solves])
    })
  })
}

test "of a solve and a give-up that are sent at once, just one counts" {
  play(() => {
    (ann, id) = posted()
    bo = joined("bo")
    simulate(only: [], () => {
      replies = tasks.map_index(2, i => {
        if i == 0 {
          bo.post_call(Server.solving.give_up(id))
        } else {
          bo.post_call(Server.solving.guess(id, "planet"))
        }
      })

      expect replies.map(reply => reply.status()).sorted() == [200, 403]
      expect figures(ann, id) == if replies[0].status() == 200 { (1, 0, 100) } else { (1, 1, 0) }
    })
  })
}

test "a result counts once, even if the server crashes or its disk fails" {
  play(() => {
    (ann, id) = posted()
    same_call = tester("bo", id, hints: 2).with_header("idempotency-key", "k1")
    _ = simulate(() => same_call.post_call(Server.solving.guess(id, "planet")))
    expect same_call.send(Server.solving.guess(id, "planet"))
    expect figures(ann, id) == (1, 1, 40)
  })
}
