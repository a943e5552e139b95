// Reads the squares of the solution grid.
part of ipuz

// A text that an editor would take for a mark, or for a square that's still to be filled.
spec fn is_placeholder(text: Str, reader: Reader) -> Bool {
  bare = trim_invisible(text)
  text == reader.block
    or text == reader.empty
    or bare == reader.block
    or bare == reader.empty
    or bare.is_empty()
    or (bare == "?" and not reader.is_question_mark_declared)
}

fn Reader.read_solution(edit self, node: Node, at: Position) -> Solution {
  claim every value in result.across { not is_placeholder(value, old self) }
  claim every value in result.down { not is_placeholder(value, old self) }

  if node.value() is not :object(_) { return @read_plain_solution(node, at) }
  var solution = @read_plain_solution(node.at("value"), at)
  (across, down) = (node.at("Across"), node.at("Down"))
  if across.has_value() and down.has_value() { solution.overridden = solution.across }
  if across.has_value() { solution.across = @read_values(across, at) }
  if down.has_value() { solution.down = @read_values(down, at) }
  solution.style = @read_style(node.at("style"), at)
  solution
}

fn Reader.read_plain_solution(edit self, node: Node, at: Position) -> Solution {
  if node.value() is :missing { return Solution { kind: :playable } }
  if node.value() is :null { return Solution { kind: :void } }
  if scalar(node) == @block { return Solution { kind: :block } }
  values = @read_values(node, at)
  Solution { kind: :playable, across: values, down: values }
}

// Reads one value or a list of alternatives, and leaves out any that's empty.
fn Reader.read_values(edit self, node: Node, at: Position) -> List<Text> {
  choices: List<Node> = if node.as_list() is some(items) { items.list() } else { [node] }
  var values = List<Text>()
  for choice in choices {
    if scalar(choice) is some(value) and value != @block {
      is_unfilled = value == "?" and not @is_question_mark_declared
      if not (@is_empty_mark(value) or is_unfilled) { values.push(value) }
    } else {
      @cannot_read(at, "a solution", choice)
    }
  }

  values
}
