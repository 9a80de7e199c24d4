// The first screen, where a member picks a clue to test.
import ../../src/board
import ./layout { Shell }

view BoardScreen() at "/" in Shell {
  live cards = await Server.board.list()

  <main class="flow">
    <h1>"Clues to test"</h1>
    if @cards.is_empty() { <p class="empty">"No clues are waiting for you."</p> }
    <ul class="list">
      for card in @cards { <li><a href="/clues/{card.id}">{card.text}</a></li> }
    </ul>
  </main>
}
