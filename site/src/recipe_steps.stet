// A recipe's steps, each with the letters that it makes.
import ../../share/diagrams { Line }
import ./squares { Squares }

pub view RecipeSteps(lines: [Line], ...ol) {
  <ol class="steps" ...>
    for i, line in lines key i {
      <li>
        <span class="step-number">"{i + 1}"</span>
        <p>{instruction(line, lines)}</p>
        <PieceSquares line={line}/>
      </li>
    }
  </ol>
}

pub view PieceSquares(line: Line) {
  live whole = with_struck_letters(line)

  <Squares
    pattern={"_".repeat(line.size + line.struck.size)}
    letters={@whole.0}
    origins={@whole.1}
    struck={line.struck.map(it => it.at)}
  />
}

// A line's letters and their origins, with those that it removed back in their places.
fn with_struck_letters(line: Line) -> (Text, List<Int>) {
  var letters = line.letters.bytes.list(), origins = copy line.origins
  for removed in line.struck {
    letters.insert(removed.at, removed.letter)
    origins.insert(removed.at, removed.origin)
  }

  (letters.utf8_lossy(), origins)
}

fn instruction(line: Line, lines: [Line]) -> Text {
  names = line.inputs.map(input => name_of(lines, input))
  order: Text = match line.kind {
    :word | :quote => return if line.cue.is_empty() {
      "Take these letters"
    } else {
      "“{line.cue}” gives"
    }
    // Naming the pieces of a blank join, in order, would spell the answer after all.
    :join if line.letters.is_empty() => "Join steps {line.inputs.map(it => "{it + 1}").join(" + ")}"
    :join => "Join {names.join(" + ")}"
    :scramble => "Scramble {names[0]}"
    :reverse => "Reverse {names[0]}"
    :insert => "Put {names[0]} inside {names[1]}"
    :pick => "Take the {line.which} {letter_noun(line.size)} of {quoted(lines, line)}"
    :hidden => "Find the {letter_noun(line.size)} hidden in {quoted(lines, line)}"
    :trim => {
      noun = letter_noun(lines[line.inputs[0]].size - line.size)
      "Remove the {line.which} {noun} of {names[0]}"
    }
    :take_out => "Take {names[0]} out of {names[1]}"
  }

  if line.cue.is_empty() { order } else { "{order} (“{line.cue}”)" }
}

fn name_of(lines: [Line], index: Int) -> Text {
  letters = lines[index].letters
  if letters.is_empty() { "step {index + 1}" } else { letters }
}

fn quoted(lines: [Line], line: Line) -> Text { "“{lines[line.inputs[0]].cue}”" }

fn letter_noun(count: Int) -> Text {
  if count == 1 { "letter" } else { "letters" }
}
