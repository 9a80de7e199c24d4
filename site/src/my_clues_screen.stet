// A constructor's own clues, and how each is doing.
import drafts
import icons { Icon }
import extra/data_table { DataTable }
import widgets/relative_time { RelativeTime }
import ../../src/clues { OwnClue }
import ./difficulty { Difficulty }
import ./layout { Shell }

view MyCluesScreen() at "/mine" in Shell {
  live mine = await Server.clues.mine()

  <title>"My clues"</title>
  <main class="flow">
    <header>
      <h1>"My clues"</h1>
      <a class="button primary" href="/write"><Icon name={icons.pen_line}/>"Write a clue"</a>
    </header>
    <Unposted/>
    if @mine.is_empty() {
      <p class="empty">"Post a clue, and its results will gather here."</p>
    } else {
      <ClueTable mine={@mine}/>
    }
  </main>
}

// A rework's draft outlasts the clue that it started from, and this is then the only way to it.
view Unposted() {
  for draft in drafts.on_other_screens() key draft.id {
    address = safe_href(draft.path) else continue
    <p class="alert unposted">
      <span>
        "You have a clue that isn't posted. " <a href={address}>"Open the draft"</a>
      </span>
    </p>
  }
}

view ClueTable(mine: List<OwnClue>) {
  live columns = [
    data_table.column("text", "Clue", cell_class: "wrap"),
    data_table.column("answer", "Answer"),
    data_table.column("rating", "Difficulty", searchable: false),
    data_table.column("solves", "Solved", searchable: false),
    data_table.column("give_ups", "Gave up", searchable: false),
    data_table.column("comments", "Comments", searchable: false),
    data_table.column("posted_at", "Posted", searchable: false),
  ]
  live table = data_table.table(mine, clue => clue.id, @columns, default_sort: "-posted_at")

  <DataTable table={@table} label="My clues">
    view cell(clue, field) {
      match field {
        "text" => <ClueLink clue={clue}/>
        "rating" => <Difficulty style.min-width="8.5em" rating={clue.rating}/>
        "posted_at" => <RelativeTime class="muted" at={clue.posted_at} is_past={true}/>
        else => "{@table.cell_text(clue, field)}"
      }
    }
  </DataTable>
}

view ClueLink(clue: OwnClue) {
  <a class="row-link clue" href="/clues/{clue.id}">{clue.text}</a>
  if clue.is_taken_down { " " <span class="badge danger">"Taken down"</span> }
  if clue.is_closed { " " <span class="badge">"Closed"</span> }
}
