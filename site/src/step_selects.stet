// The selects that several kinds of step have. `name` is the step's, such as "Step 3".
import editing { Draft }
import ../../share/entries { Kind, StepEntry }
import ./workbench { Choice, no_piece }

// A select for each piece that the step uses.
pub view PieceSelects(
  edit step: Draft<StepEntry>,
  typed: StepEntry,
  name: Str,
  choices: [Choice],
  on.pick,
) {
  for slot, _ in typed.inputs key slot {
    <label>
      {input_label(typed.kind, slot)}
      <select
        aria-label="{name} piece {slot + 1}"
        value={edit @step.inputs[slot]}
        on.change={on.pick()}
      >
        <option value={no_piece}>"Choose…"</option>
        for choice in choices {
          <option value={choice.id}>"{choice.number}. {choice.letters}"</option>
        }
      </select>
    </label>
  }
}

table input_label(kind: Kind, slot: Int) -> Str {
  :join     | 0 => "First"
  :join     | _ => "Then"
  :insert   | 0 => "Put"
  :insert   | _ => "Inside"
  :take_out | 0 => "Take"
  :take_out | _ => "Out of"
  _         | _ => "Piece"
}

// Where one piece could go into another or come out of it, with a label such as "P(LAN)ET".
pub data Place { key after: Int, label: Text }

// The place that's chosen is always listed, even if the pieces have changed and it no longer fits.
pub view PlaceSelect(
  edit step: Draft<StepEntry>,
  typed: StepEntry,
  name: Str,
  places: List<Place>,
  on.pick,
) {
  live is_listed = places.any(place => place.after == typed.after)
  live listed = if @is_listed {
    places
  } else {
    places + [Place { after: typed.after, label: "Choose…" }]
  }

  <label>
    "Where"
    <select aria-label="{name} position" value={edit @step.after} on.change={on.pick()}>
      for place in @listed {
        <option value={place.after}>{place.label}</option>
      }
    </select>
  </label>
}
