// Plans the rewriting of subscripts such as row[3] and row[-1].
part of plan

fn Planner.index(edit self, node: Node, base: StepId, position: StepId) {
  for row in @flow.operand(node, base).filter(shape => shape is :row(_)) {
    for shape in @flow.operand(node, position) {
      match shape {
        :nothing => {}
        :number(site) => @index_row(node, literal_at(@flow, site), row)
        else => if @moved_layout(node, row) is not none { @draft.report(node.step, :computed) }
      }
    }
  }
}

fn Planner.index_row(edit self, node: Node, literal: Literal, row: Shape) {
  index = literal.number.value
  reach = if index < 0 { none } else { index.checked_add(1) }
  layout = @moved_layout(node, row, reach) else return @draft.keep(literal.site)
  move_index(edit @draft, node.step, literal, layout)
}

// An integer that's written in a script.
data Literal { site: StepId, number: steps.Number }

// What Python reads for a literal after these edits, or none if they aren't just to its digits.
spec fn value_after(literal: Literal, edits: [Edit]) -> Int? {
  if edits.is_empty() { return literal.number.value }
  if edits.size > 1 or edits[0].span != literal.number.digits { return none }
  digits = try parsed_int(edits[0].text)
  if literal.number.value < 0 { -digits } else { digits }
}

fn move_index(edit draft: Draft, use: StepId, literal: Literal, layout: Layout) {
  spec column = name_at(layout.before, literal.number.value)

  // The number that's asked for reaches the same column, or else it stays and the use is reported.
  claim (draft.reports(use) and draft.keeps(literal.site))
    or (column is not none
      and draft.asked.last() is some(wish)
      and wish.site == literal.site
      and value_after(literal, wish.edits) is some(index)
      and name_at(layout.after, index) == column)

  claim if column is some(name) and not layout.after.has(name) {
    draft.concerns.has((use, :obstacle(:removed(name)))) and draft.keeps(literal.site)
  }

  // A use that can be moved isn't reported.
  claim if layout.new_index(literal.number.value) returns _
      and not (old draft.held).has(literal.site) {
    draft.concerns == old draft.concerns
  }

  index = literal.number.value
  moved = layout.new_index(index) catch obstacle {
    draft.report(use, :obstacle(obstacle))
    draft.keep(literal.site)
    return
  }

  name = layout.before[index.floor_mod(layout.before.size)]
  _ = draft.propose(use, [renumber(use, literal, moved, [name])])
}

fn literal_at(flow: Flow, site: StepId) -> Literal {
  :number(number) = flow.step(site).op else panic("a number's shape names a literal")
  Literal { site, number }
}

fn renumber(use: StepId, literal: Literal, value: Int, take columns: List<Text>) -> Wish {
  claim result.site == literal.site and value_after(literal, result.edits) == value

  Literal { site, number } = literal
  if (value < 0) != (number.value < 0) { panic("a literal keeps its sign, which isn't edited") }
  if value == number.value { return Wish { site, use } }
  edits = [Edit { span: number.digits, text: "{value.abs()}".bytes }]
  Wish { site, use, edits, columns }
}
