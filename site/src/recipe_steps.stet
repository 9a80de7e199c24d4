// A recipe's steps, each with the letters that it makes.
import ../../share/diagrams { Line }
import ./squares { Squares }

pub view RecipeSteps(lines: [Line], ...ol) {
  <ol class="steps" ...>
    for i, line in lines key i {
      <li>
        <span class="step-number">"{i + 1}"</span>
        <p>{instruction(line, lines)}</p>
        <Piece line={line}/>
      </li>
    }
  </ol>
}

pub view Piece(line: Line) {
  <Squares pattern={"_".repeat(line.size)} letters={line.letters} origins={line.origins}/>
}

fn instruction(line: Line, lines: [Line]) -> Text {
  names = line.inputs.map(input => name_of(lines, input))
  order: Text = match line.kind {
    :word => return if line.cue.is_empty() { "Take these letters" } else { "“{line.cue}” gives" }
    // Naming the pieces of a blank join, in order, would spell the answer after all.
    :join if line.letters.is_empty() => "Join steps {line.inputs.map(it => "{it + 1}").join(" + ")}"
    :join => "Join {names.join(" + ")}"
    :scramble => "Scramble {names[0]}"
    :reverse => "Reverse {names[0]}"
    :insert => "Put {names[0]} inside {names[1]}"
  }

  if line.cue.is_empty() { order } else { "{order} (“{line.cue}”)" }
}

fn name_of(lines: [Line], index: Int) -> Text {
  letters = lines[index].letters
  if letters.is_empty() { "step {index + 1}" } else { letters }
}
