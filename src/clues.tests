import server/scenarios { anonymous, kill, start }
import ../share/entries { planet }
import ./account { joined }
import ./board
import ./main { play }

with scenarios

test "a sound clue goes on the board, with its answer blanked out" {
  play(() => {
    _ = joined("ann").send(Server.clues.post(planet()))
    [card] = joined("bo").send(Server.board.list()) else panic("one was posted")
    expect (card.author, card.pattern) == ("ann", "______")
  })
}

test "the server refuses a recipe that misses its answer, whatever the page did" {
  play(() => {
    ann = joined("ann")
    expect ann.send(Server.clues.post(Entry { ..planet(), answer: "plants" })) fails e
      and e.message == "Step 3: The recipe makes PLANET and not PLANTS: it has E in place of S."
    expect anonymous().send(Server.clues.post(planet())) fails e and e.kind is :signed_out
    expect ann.send(Server.board.list()).is_empty()
  })
}

test "a clue is posted once, even if it's sent again after the server is killed" {
  play(() => {
    ann = joined("ann")
    same_call = ann.with_header("idempotency-key", "k1")
    id = same_call.send(Server.clues.post(planet()))
    kill()
    start([])
    expect same_call.send(Server.clues.post(planet())) == id
    expect ann.send(Server.board.list()).size == 1
  })
}
