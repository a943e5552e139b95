// Reads the squares of the solution grid.
part of ipuz

fn Reader.read_solution(edit self, node: Node, at: Position) -> Solution {
  if node.value() is not :object(_) { return @read_plain_solution(node, at) }
  var solution = @read_plain_solution(node.at("value"), at)
  (across, down) = (node.at("Across"), node.at("Down"))
  if across.has_value() and down.has_value() { solution.overridden = solution.across }
  if across.has_value() { solution.across = @read_values(across, at) }
  if down.has_value() { solution.down = @read_values(down, at) }
  solution.style = @read_style(node.at("style"), at)
  solution
}

fn Reader.read_plain_solution(edit self, node: Node, at: Position) -> Solution {
  if node.value() is :missing { return Solution { kind: :playable } }
  if node.value() is :null { return Solution { kind: :void } }
  if scalar(node) == @block { return Solution { kind: :block } }
  values = @read_values(node, at)
  Solution { kind: :playable, across: values, down: values }
}

// Reads one value or a list of alternatives, and leaves out any that's empty.
fn Reader.read_values(edit self, node: Node, at: Position) -> List<Text> {
  choices: List<Node> = if node.as_list() is some(items) { items.list() } else { [node] }
  var values = List<Text>()
  for choice in choices {
    if scalar(choice) is some(value) and value != @block {
      is_placeholder = value == "?" and not @is_question_mark_declared
      if not (@is_empty_mark(value) or is_placeholder) { values.push(value) }
    } else {
      @cannot_read(at, "a solution", choice)
    }
  }

  values
}
