// Plans the rewriting of subscripts such as row[3] and row[-1].
part of plan

fn Planner.index(edit self, node: Node, base: StepId, position: StepId) {
  for row in @flow.operand(node, base).filter(shape => shape is :row(_)) {
    for shape in @flow.operand(node, position) {
      match shape {
        :nothing => {}
        :number(literal) => @move_index(node, literal, row)
        else => if @moved_layout(node, row) is not none { @draft.report(node.step, :computed) }
      }
    }
  }
}

fn Planner.move_index(edit self, node: Node, literal: StepId, row: Shape) {
  index = @number(literal).value
  reach = if index < 0 { none } else { index.checked_add(1) }
  layout = @moved_layout(node, row, reach) else return @draft.keep(literal)
  moved = layout.new_index(index) catch obstacle {
    @draft.report(node.step, :obstacle(obstacle))
    @draft.keep(literal)
    return
  }

  column = layout.before[index.floor_mod(layout.before.size)]
  _ = @draft.propose(node.step, [@renumber(node, literal, moved, [column])])
}

fn Planner.number(self, literal: StepId) -> steps.Number {
  :number(number) = @flow.step(literal).op else panic("a number's shape names a literal")
  number
}

fn Planner.renumber(
  self,
  node: Node,
  literal: StepId,
  value: Int,
  take columns: List<Text>,
) -> Wish {
  number = @number(literal)
  if (value < 0) != (number.value < 0) { panic("a literal keeps its sign, which isn't edited") }
  if value == number.value { return Wish { site: literal, use: node.step } }
  edits = [Edit { span: number.digits, text: "{value.abs()}".bytes }]
  Wish { site: literal, use: node.step, edits, columns }
}
