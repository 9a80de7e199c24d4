// The buttons that manage a clue.
import icons { Icon }
import router
import widgets/dialog
import ../../src/cards { Card }
import ../../src/clues
import ../../src/moderation

pub view AuthorActions(card: Card, may_delete: Bool) {
  if card.is_closed {
    <p class="alert">
      "This clue is closed. Only staff and those who had begun it can still see it."
    </p>
  }
  <div class="row">
    <a class="button" href="/write/{card.id}"><Icon name={icons.pen_line}/>"Rework"</a>
    <button class="ghost" on.click={await Server.clues.set_closed(card.id, not card.is_closed)}>
      if card.is_closed {
        <Icon name={icons.lock_open}/>"Reopen"
      } else {
        <Icon name={icons.lock}/>"Close to new solvers"
      }
    </button>
    if may_delete {
      <button class="ghost" on.click={delete(card.id)}>
        <Icon name={icons.trash_2}/>"Delete clue"
      </button>
    }
  </div>
}

// This is outside the view, which goes when its clue does.
action delete(id: Text) {
  skip if running

  if await dialog.confirm("Delete this clue?", accept: "Delete", is_destructive: true) {
    await Server.clues.delete(id)
    router.replace("/mine")
  }
}

pub view StaffActions(card: Card) {
  <section class="row">
    <p class="muted">"Staff can hide a clue that doesn't belong here."</p>
    <button
      class="ghost small end"
      on.click={await Server.moderation.set_taken_down(card.id, not card.is_taken_down)}
    >
      <Icon name={icons.shield}/>
      if card.is_taken_down { "Restore this clue" } else { "Take this clue down" }
    </button>
  </section>
}
