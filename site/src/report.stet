// The results of a clue's testing, for its author.
import extra/data_table
import ../../share/ratings
import ../../src/cards { Card }
import ../../src/reports { Finisher }

pub view Results(card: Card) {
  live report = Server.reports.of_clue(card.id)

  <section>
    <h2>"Test results"</h2>
    if @report is some(report) {
      <Figures card={card} still_trying={report.still_trying}/>
      <div class="columns charts">
        <div class="outcomes">
          <h3>"What it took"</h3>
          <Bars
            bars={outcome_bars(report.finishers, card.step_count)}
            empty="Nobody has finished yet."
          />
        </div>
        <div class="wrong-answers">
          <h3>"Most common wrong answers"</h3>
          <Bars
            bars={report.wrong_answers.map(wrong => Bar {
              label: wrong.letters,
              count: wrong.solvers,
              is_miss: true,
            })}
            empty="Nobody has guessed wrong yet."
          />
        </div>
      </div>
      if not report.finishers.is_empty() { <FinisherTable finishers={report.finishers}/> }
    }
  </section>
}

view Figures(card: Card, still_trying: Int) {
  <dl class="stats">
    <div>
      <dt>"Difficulty"</dt>
      <dd>
        if card.rating is some(rating) { "{rating}" } else { "–" }
      </dd>
      <dd>
        if 0 < card.results < ratings.settled_results { "of 100, early days" } else { "of 100" }
      </dd>
    </div>
    <div><dt>"Solved it"</dt><dd>"{card.solves}"</dd></div>
    <div><dt>"Gave up"</dt><dd>"{card.results - card.solves}"</dd></div>
    <div><dt>"Still trying"</dt><dd>"{still_trying}"</dd></div>
  </dl>
}

data Bar { key label: Text, count: Int, is_miss: Bool = false }

// The solves are split by the last step that was uncovered, which shows where the penny dropped.
fn outcome_bars(finishers: [Finisher], step_count: Int) -> List<Bar> {
  var bars = List<Bar>()
  if finishers.is_empty() { return bars }

  for hints in 0..=step_count {
    label: Text = if hints == 0 { "No hints" } else { hints.with_noun("hint", "hints") }
    count = finishers.count(it => it.outcome is :solved and it.hints == hints)
    bars.push(Bar { label, count })
  }

  gave_up = finishers.count(it => it.outcome is :gave_up)
  bars.push(Bar { label: "Gave up", count: gave_up, is_miss: true })
  bars
}

view Bars(bars: [Bar], empty: Str) {
  live longest = max(1, bars.map(bar => bar.count).max() else 0)

  if bars.is_empty() { <p class="muted">{empty}</p> }
  <ul class="bars">
    for bar in bars {
      <li>
        <span>{bar.label}</span>
        <span
          class="bar"
          class.miss={bar.is_miss}
          style.width="{100 * bar.count / @longest}%"
        ></span>
        <span class="number" class.muted={bar.count == 0}>"{bar.count}"</span>
      </li>
    }
  </ul>
}

view FinisherTable(finishers: List<Finisher>) {
  live columns = [
    data_table.column("name", "Solver", cell_class: "wrap named"),
    data_table.column("outcome", "Result", cell_class: "card-top"),
    data_table.column("hints", "Hints"),
    data_table.column("wrong_guesses", "Wrong guesses"),
    data_table.column("score", "Score"),
  ]
  live table = data_table.table(finishers, it => it.id, @columns, default_sort: "score")

  <data_table.Table table={@table} label="Solvers">
    view cell(finisher, field) {
      match (field, finisher.outcome) {
        ("outcome", :solved) => <span class="badge success">"Solved"</span>
        ("outcome", _) => <span class="badge warning">"Gave up"</span>
        else => "{@table.cell_text(finisher, field)}"
      }
    }
  </data_table.Table>
  if @table.page_count > 1 { <data_table.Footer table={@table}/> }
}
