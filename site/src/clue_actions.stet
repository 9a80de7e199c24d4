// The buttons that manage a clue.
import icons { Icon }
import ../../src/cards { Card }

pub view AuthorActions(card: Card) {
  <div class="row">
    <a class="button" href="/write/{card.id}"><Icon name={icons.pen_line}/>"Rework"</a>
  </div>
}
