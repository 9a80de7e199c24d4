// The first screen, where a member picks a clue to test.
import icons { Icon }
import extra/data_table/pagination { Pagination }
import widgets/relative_time { RelativeTime }
import widgets/tabs
import ../../src/board { Board, Order, Shelf }
import ../../src/cards { Card }
import ./clue_text { ClueText }
import ./difficulty { Difficulty }
import ./layout { Shell }
import ./wording

view BoardScreen(
  edit shelf: Shelf = :waiting,
  edit order: Order = :least_tested,
  edit search: Text = "",
  edit page: Int = 1,
) at "/" in Shell {
  live found = await Server.board.list(@shelf, @order, @search, @page)
  live shelves =
    Shelf.all.filter(it => it is not :taken_down or it == @shelf or @found.taken_down > 0)

  <title>"Clues to test"</title>
  <main class="flow">
    <header>
      <hgroup>
        <h1>"Clues to test"</h1>
        <p>"Lend a constructor your fresh eyes. Getting stuck tells them as much as solving it."</p>
      </hgroup>
      <a class="button primary wide-only" href="/write">
        <Icon name={icons.pen_line}/>"Write a clue"
      </a>
    </header>
    <div class="toolbar">
      <tabs.Tabs
        id="shelves"
        aria-label="Shelves"
        items={@shelves}
        selected={@shelf}
        on.select={(@shelf, @page) = (value, 1)}
      >
        view label(tab) { {shelf_label(tab, @found)} }
      </tabs.Tabs>
      <div class="filters">
        <input
          type="search"
          aria-label="Search"
          placeholder="Search clues, answers or authors"
          value={edit @search}
          on.input={@page = 1}
        />
        <select aria-label="Order" value={edit @order} on.change={@page = 1}>
          for choice in Order.all {
            <option value={choice.name}>{order_label(choice)}</option>
          }
        </select>
      </div>
    </div>
    <tabs.Panel id="shelves">
      if @found.cards.is_empty() {
        <p class="empty">
          if @search.is_blank() { {when_empty(@shelf)} } else { "No clue here matches that." }
        </p>
      }
      <ul class="cards">
        for card in @found.cards { <li><ClueCard card={card}/></li> }
      </ul>
    </tabs.Panel>
    if @found.page_count > 1 {
      <Pagination page={@found.page} page_count={@found.page_count} on.change={@page = value}/>
    }
  </main>
}

view ClueCard(card: Card) {
  <a class="card" href="/clues/{card.id}">
    <p class="clue"><ClueText text={card.text} pattern={card.pattern}/></p>
    if card.matched_answer is some(answer) { <p class="answer capitals">{answer}</p> }
    <p class="muted byline named">
      "By {card.author}, " <RelativeTime at={card.posted_at} is_past={true}/>
    </p>
    <div class="row figures">
      <Difficulty rating={card.rating}/>
      <span class="muted">{wording.solved_by(card)}</span>
      if card.standing is :solved { <span class="badge success end">"You solved it"</span> }
      if card.standing is :gave_up { <span class="badge warning end">"You gave up"</span> }
    </div>
  </a>
}

fn shelf_label(shelf: Shelf, found: Board) -> Text {
  match shelf {
    :waiting => "New to you ({found.waiting})"
    :started => "Started ({found.started})"
    :finished => "Finished ({found.finished})"
    :taken_down => "Taken down ({found.taken_down})"
  }
}

table when_empty(shelf: Shelf) -> Str {
  :waiting    => "No clues are waiting for you."
  :started    => "Clues that you've begun will wait for you here."
  :finished   => "Clues that you've solved or given up on will be kept here."
  :taken_down => "There's nothing here."
}

table order_label(order: Order) -> Str {
  :least_tested => "Least tested"
  :newest       => "Newest"
  :easiest      => "Easiest"
  :hardest      => "Hardest"
}
