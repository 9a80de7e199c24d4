// The composer's list of steps, and the buttons that add to it.
import editing { Draft }
import icons { Icon }
import ../../share/entries { Entry, Kind, StepEntry }
import ../../share/parts { Part }
import ./layout { Field }
import ./new_steps
import ./recipe_steps { PieceSquares }
import ./step_selects { PieceSelects, Place, PlaceSelect }
import ./take_out { TakeOutControls }
import ./wording { title_of }
import ./workbench { Choice, Workings, no_piece }

// `entry` is what the whole form now holds.
pub view RecipeEditor(edit steps: Draft<List<StepEntry>>, entry: Entry) {
  live workings = workbench.workings(entry)

  fn add(step: StepEntry) {
    // A new recipe starts with an empty Word, which she doesn't need if she begins with a Quote.
    if step.kind is :quote and entry.steps == [new_steps.first_step] { _ = @steps.pop() }
    @steps.push(Draft.of(step))
  }

  fn remove(index: Size) {
    id = entry.steps[index].id
    for at, step in entry.steps {
      for slot, input in step.inputs {
        if input == id { @steps[at].inputs[slot].set(no_piece) }
      }
    }

    _ = @steps.remove(index)
  }

  <section class="stack" tabindex="-1">
    <h2>"Recipe"</h2>
    for index, step in entry.steps {
      <StepEditor
        step={edit @steps[index]}
        index={index}
        entry={entry}
        workings={@workings}
        on.remove={remove(index)}
      />
    }
    <div class="row" role="group" aria-label="Add a step">
      for kind in Kind.all {
        next = new_steps.next_step(entry, kind)
        <button
          type="button"
          disabled={next is none}
          on.click={if next is some(step) { add(step) }}
        >
          <Icon name={icons.plus}/>
          {title_of(kind)}
        </button>
      }
    </div>
    <small class="muted">
      "Start with words or quotes, and then work on them. Every piece but the last has to be used once."
    </small>
  </section>
}

view StepEditor(
  edit step: Draft<StepEntry>,
  index: Size,
  entry: Entry,
  workings: Workings,
  on.remove,
) {
  live typed = entry.steps.get(index) else StepEntry { id: no_piece, kind: :word }
  live name = "Step {index + 1}"
  live choices = workbench.choices(entry, min(index, entry.steps.size))

  <div class="card step" role="group" aria-label={@name}>
    <header>
      <div class="made">
        <span class="step-number">"{index + 1}"</span>
        <strong>{title_of(@typed.kind)}</strong>
        if workings.lines.get(index) is some(some(line)) { <PieceSquares line={line}/> }
      </div>
      <button
        type="button"
        class="ghost icon small end"
        aria-label="Remove step {index + 1}"
        on.click={on.remove()}
      >
        <Icon name={icons.x}/>
      </button>
    </header>
    <div class="controls">
      <StepChoices
        step={edit @step}
        typed={@typed}
        name={@name}
        choices={@choices}
        answer={entry.answer}
      />
      if @typed.kind is :word | :scramble | :hidden {
        <Field
          label={if @typed.kind is :scramble { "Into" } else { "Letters" }}
          aria-label="{@name} letters"
          placeholder={letters_placeholder(@typed.kind)}
          class="capitals"
          value={edit @step.letters}
          autocomplete="off"
          spellcheck="false"
          autofocus={index > 0 and @typed.letters.is_empty()}
        />
      }
      if @typed.kind is :quote {
        <Field
          label="Words from the clue"
          aria-label="{@name} words"
          placeholder="Whole words, side by side"
          value={edit @step.cue}
          autocomplete="off"
          autofocus={@typed.cue.is_empty()}
        />
      } else {
        <Field
          label="Cue in the clue"
          aria-label="{@name} cue"
          placeholder="Optional"
          value={edit @step.cue}
          autocomplete="off"
        />
      }
    </div>
    if workings.snags.first_where(it => it.step == index) is some(snag)
        and not is_untouched(@typed) {
      <p class="warning">{snag.message}</p>
    }
  </div>
}

table letters_placeholder(kind: Kind) -> Str {
  :scramble => "The new order"
  :hidden   => "The hidden run"
  _         => "Such as a synonym"
}

// A step that has only just been added isn't a mistake.
fn is_untouched(step: StepEntry) -> Bool {
  match step.kind {
    :word | :scramble | :hidden => step.letters.is_empty()
    :quote => step.cue.is_empty()
    else => false
  }
}

// What she chooses in a step, as opposed to what she types.
view StepChoices(
  edit step: Draft<StepEntry>,
  typed: StepEntry,
  name: Str,
  choices: [Choice],
  answer: Str,
) {
  if typed.kind is :take_out {
    <TakeOutControls step={edit @step} typed={typed} name={name} choices={choices} answer={answer}/>
  } else {
    <PieceSelects step={edit @step} typed={typed} name={name} choices={choices}/>
    match typed.kind {
      :insert => {
        places = places_inside(workbench.chosen_letters(typed.inputs, choices))
        <PlaceSelect step={edit @step} typed={typed} name={name} places={places}/>
      }
      :pick => <PickSelect step={edit @step} name={name}/>
      :trim => <TrimSelect step={edit @step} name={name}/>
      :join => <JoinButtons step={edit @step} typed={typed} name={name} choices={choices}/>
      else => {}
    }
  }
}

// Each place where the first piece could go inside the second.
fn places_inside(pieces: [Text]) -> List<Place> {
  [inner, outer] = pieces else return []

  var places = List<Place>()
  for after in 1..outer.size {
    places.push(Place { after, label: "{outer[..after]}({inner}){outer[after..]}" })
  }

  places
}

view PickSelect(edit step: Draft<StepEntry>, name: Str) {
  <label>
    "Keep"
    <select aria-label="{name} letters" value={edit @step.letters}>
      for which in parts.picks key which.label() {
        <option value={which.label()}>"{which.label()} letters"</option>
      }
    </select>
  </label>
}

view TrimSelect(edit step: Draft<StepEntry>, name: Str) {
  <label>
    "Remove"
    <select aria-label="{name} letters" value={edit @step.letters}>
      for part in Part.all {
        <option value={part.name}>
          "{part.name} {if part is :first | :last { "letter" } else { "letters" }}"
        </option>
      }
    </select>
  </label>
}

view JoinButtons(edit step: Draft<StepEntry>, typed: StepEntry, name: Str, choices: [Choice]) {
  if max(choices.size, typed.inputs.size) > 2 {
    <div class="row resize">
      <button
        type="button"
        class="icon"
        aria-label="{name}: fewer pieces"
        disabled={typed.inputs.size <= 2}
        on.click={_ = @step.inputs.pop()}
      >
        <Icon name={icons.minus}/>
      </button>
      <button
        type="button"
        class="icon"
        aria-label="{name}: more pieces"
        disabled={typed.inputs.size >= choices.size}
        on.click={@step.inputs.push(Draft.of(no_piece))}
      >
        <Icon name={icons.plus}/>
      </button>
    </div>
  }
}
