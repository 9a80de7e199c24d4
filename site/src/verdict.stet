// The composer's preview, which checks a recipe against its answer letter by letter.
import ../../share/answers
import ../../share/entries { Entry }
import ./clue_text { ClueText }
import ./squares { Squares }
import ./workbench

pub view Verdict(entry: Entry) {
  live lines = workbench.workings(entry).so_far()
  live answer = answers.read_answer(entry.answer) else ""
  live pattern = answers.pattern_of(@answer)
  live letters = answers.letters_of(@answer).utf8_lossy()
  live made = @lines.last()?.letters else ""

  if entry.text.is_blank() {
    <p class="clue muted">"Your clue will appear here."</p>
  } else {
    <p class="clue">
      <ClueText
        text={entry.words()}
        pattern={@pattern}
        lines={@lines}
        definition={entry.definition}
      />
    </p>
  }
  if not @letters.is_empty() {
    <dl>
      <dt>"Answer"</dt>
      <dd><Squares pattern={"_".repeat(@letters.size)} letters={@letters}/></dd>
      <dt>"Recipe so far"</dt>
      <dd>
        <Squares
          pattern={"_".repeat(max(@made.size, @letters.size))}
          letters={@made}
          wanted={@letters}
        />
      </dd>
    </dl>
  }
  <div role="status">
    if complaint_about(entry) is some(complaint) {
      <p class="alert">{complaint}</p>
    } else {
      <p class="alert success">"Every letter checks out."</p>
    }
  </div>
  if entry.mismatched_enumerations() is some((typed, own)) {
    <p class="alert warning">
      "You typed {typed}, but solvers will see the answer's {own} instead."
    </p>
  }
  if workbench.gives_itself_away(entry) {
    <p class="alert warning">"The clue has its own answer in it."</p>
  }
}

fn complaint_about(entry: Entry) -> Text? {
  _ = entries.vet(entry) catch complaint { return complaint.text() }
  none
}
