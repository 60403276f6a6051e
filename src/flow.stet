// Works out what each step's value may be, without looking at the headers.
//
// Every value is a set of shapes. The sets only grow, and a step is run again whenever one that it
// read has grown, so at the end each holds all that can reach it.
part flow_calls, flow_collections, flow_rows, flow_text, flow_attributes, flow_fields, flow_sources

import graph
import ./patch { Span }
import ./steps {
  Call, CollectionKind, Display, Key, Part, Program, Python, ScopeId, Script, StepId, Variable,
}

// A step as it's run for one chain of calls.
pub data Node { step: StepId, context: Size }

pub type Shape =
  | nothing
  | number(StepId)      // an integer literal
  | other(Node)         // a value that isn't followed, and where it was made
  | file(Node, Extent)  // an open file or its lines, and where its path was made
  | line(Node, Extent)  // text from such a file
  | row(Node)           // a row, and where it was made
  | collection(Node)    // any other list, tuple or dict, and where it was made
  | function(ScopeId)
  | method(ScopeId, ScopeId, Node?)  // a function, and the class or object that it's bound to
  | module(ScopeId)
  | class(ScopeId)
  | object(ScopeId, Node?)  // with the call that made it, or none for any of the class's objects

// How much of a file some text holds, or each of a list's lines does.
pub data Extent {
  piece: Piece = :ended,
  stripped: Ends = Ends {},  // where its white space has been taken off, including any tabs
}

pub type Piece =
  | bare  // a line without its ending
  | ended
  | whole_file

pub data Ends { first: Bool = false, last: Bool = false }

pub fn Ends.with_those_of(self, other: Ends) -> Ends {
  Ends { first: @first or other.first, last: @last or other.last }
}

// Somewhere that shapes gather.
type Cell =
  | value(Node)
  | variable(Variable)
  | members(ScopeId)  // all of a module's or a class's variables
  | bases(ScopeId)
  | heirs(ScopeId)    // a class, and all that inherit from it
  | objects(ScopeId)  // those that the scripts make of a class
  | result(ScopeId, Size)
  | exposed(Shape)     // holds that shape, once code that isn't followed may have changed it
  | wrapped(Node)      // where the functions that an unknown value may call were handed over
  | items(Node)        // all that a collection holds
  | entry(Node, Key?)  // what it holds under one key, or under keys that aren't known

type Contents {
  shapes: Set<Shape> = Set(),
  readers: Set<Node> = Set(),
  unknowns: Int = 0,
  objects: Int = 0,
  is_written: Bool = false,
}

// Unknown values all act alike, and differ only in where they were made. That's needed to tell
// files apart, which a few are enough for, so a cell keeps no more than this. It keeps every
// literal, and with --whole-rows every length, since all of a length's uses have to be found.
const unknowns_kept = 16

// Objects are only told apart for the same reason. Past this many, one stands for all of its class.
const objects_kept = 16

pub type Flow {
  pub readonly scripts: List<Script>,
  pub readonly program: Frozen<Program>,
  pub readonly sources: Map<StepId, Source>,  // unknown values that hold a table's text
  pub readonly nodes: List<Node> = [],
  // What each node uses as a whole, or passes to code that isn't followed.
  pub readonly leaks: Map<Node, Set<Shape>> = Map(),
  pub readonly alterations: Map<Node, Alteration> = Map(),
  pub readonly uncalled: Set<ScopeId> = Set(),  // the functions that the scripts never call
  pub readonly gaps: Set<Node> = Set(),         // reads that found nothing
  // For a call of unseen code, the unknown value that it calls, or the class that inherits it.
  pub readonly callees: Map<Node, Set<Shape>> = Map(),
  cells: Map<Cell, Contents> = Map(),
  steps_by_scope: Map<ScopeId, List<StepId>> = Map(),
  contexts: Set<List<StepId>> = Set.of([List<StepId>()]),  // A node's context is a position here.
  started: Set<(ScopeId, Size)> = Set(),
  run_counts: Map<ScopeId, Int> = Map(),
  entered: Map<(Node, ScopeId), Size> = Map(),  // the context that each call gives a function
  entrances: Map<(ScopeId, Size), Set<Node>> = Map(),  // the nodes that start each run
  extras: Map<(ScopeId, Size), Set<Node>> = Map(),  // each run's arguments that fit no parameter
  relays: Map<Node, Set<Node>> = Map(),  // for a node such as a decorator, the calls of its result
  methods: Set<(ScopeId, Text)> = Set(),  // the functions that a class holds, and under which names
  field_names: Map<ScopeId, Set<Text>?> = Map(),  // in order, or none if the class has an __init__
  pending: Deque<Node> = Deque(),
  is_pending: Set<Node> = Set(),
}

pub fn Flow.of(scripts: [Script], row_names: [Text] = [], whole_rows: Bool = false) -> Flow {
  claim result.scripts == scripts

  program = Frozen.of(Python.lower(scripts, row_names, whole_rows))
  first = follow(scripts, program, Map())
  sources = first.find_sources()
  if sources.is_empty() { first } else { follow(scripts, program, sources) }
}

fn follow(scripts: [Script], program: Frozen<Program>, take sources: Map<StepId, Source>) -> Flow {
  claim result.scripts == scripts

  var flow = Flow { scripts, program, sources }
  for id, step in flow.program.steps { flow.steps_by_scope.get_or_insert(step.scope, []).push(id) }
  for scope in 0..scripts.size { flow.start(scope, 0) }
  flow.settle()
  flow.run_uncalled()
  while flow.fill_gaps() { flow.run_uncalled() }
  flow
}

// What one of a node's operands may be.
pub fn Flow.operand(self, node: Node, step: StepId) -> List<Shape> {
  @held_in(:value(node.beside(step)))
}

pub fn Flow.operands(self, node: Node, steps: [StepId]) -> List<Shape> {
  steps.flat_map(step => @operand(node, step))
}

// All that a variable is ever given.
pub fn Flow.variable(self, variable: Variable) -> List<Shape> { @held_in(:variable(variable)) }

fn Flow.held_in(self, cell: Cell) -> List<Shape> { (@cells.get(cell) else return []).shapes.keys() }

// Where the unknown values of an operand were made.
pub fn Flow.unknowns(self, node: Node, step: StepId) -> List<Node> {
  unknowns_among(@operand(node, step))
}

pub fn unknowns_among(shapes: [Shape]) -> List<Node> {
  shapes.filter_map(shape => if shape is :other(made) { made } else { none })
}

pub fn numbers_among(shapes: [Shape]) -> List<StepId> {
  shapes.filter_map(shape => if shape is :number(site) { site } else { none })
}

// Whether a node is a call of len. What it gives isn't known, but its uses are recorded.
pub fn Flow.is_length(self, node: Node) -> Bool { @step(node.step).op is :length(_) }

// Whether an index is only stored to, as in columns["vat"] = 3. The value is lowered before the
// index, so the store comes next. With += the index is read too, and the sum comes in between.
pub fn Flow.is_assigned_to(self, index: StepId) -> Bool {
  @program.steps.get(index + 1)?.op is some(:store_item(_, _, _))
}

pub fn Flow.step(self, id: StepId) -> read steps.Step { @program.steps[id] }

pub fn Flow.script_of(self, id: StepId) -> Size { @program.scopes[@step(id).scope].script }

pub fn Flow.script_source(self, id: StepId) -> [u8] { @scripts[@script_of(id)].source }

// The bytes of a span in the step's script.
pub fn Flow.source(self, id: StepId, span: Span) -> [u8] {
  @script_source(id)[span.start..span.end]
}

pub fn Flow.quote(self, id: StepId) -> Text {
  if @step(id).op is :function(scope) { return "def {@program.scopes[scope].name}" }
  one_line(@source(id, @step(id).span))
}

pub fn Flow.place(self, id: StepId) -> Text { "{@scripts[@script_of(id)].name}:{@step(id).line}" }

pub fn one_line(code: [u8]) -> Text { code.utf8_lossy().words().list().join(" ") }

pub fn Node.beside(self, step: StepId) -> Node { Node { step, context: @context } }

fn Flow.start(edit self, scope: ScopeId, context: Size) {
  if not @started.add((scope, context)) { return }
  @run_counts.increment(scope)
  for step in copy (@steps_by_scope.get(scope) else return) {
    @nodes.push(Node { step, context })
    @schedule(Node { step, context })
  }
}

fn Flow.schedule(edit self, node: Node) {
  if @is_pending.add(node) { @pending.push_back(node) }
}

fn Flow.settle(edit self) {
  while @pending.pop_front() is some(node) {
    @is_pending.swap_remove(node)
    @add(:value(node), @run(node))
  }
}

// Code that isn't followed may fill a collection or set an attribute, so a read that finds nothing
// gives an unknown value. Returns whether there was one.
fn Flow.fill_gaps(edit self) -> Bool {
  gaps = @nodes.filter(node => {
    @step(node.step).op is :item(_)
        | :cell(_)
        | :dict_value(_)
        | :index(_, _)
        | :part(_)
        | :method(_, _)
        | :attribute(_, _)
        | :inherited(_, _, _)
      and @operand(node, node.step).all(shape => shape is :nothing)
  })

  if gaps.is_empty() { return false }

  // Filling one gap may fill others, which then need no values of their own. So the sources go
  // first, and then the reads that wait for no other, and then those that have only found None.
  without_value = @readers_of(shapes => shapes.all(shape => shape is :nothing))
  without_anything = @readers_of(shapes => shapes.is_empty())
  rounds = [
    gaps.filter(node => @sources.has(node.step)),
    gaps.filter(node => not without_value.has(node)),
    gaps.filter(node => not without_anything.has(node)),
  ]

  for node in rounds.first_where(nodes => not nodes.is_empty()) else gaps {
    @gaps.add(node)
    @add(:value(node), [:other(node)])
    @schedule(node)
  }

  @settle()
  true
}

// The nodes that read from somewhere that the scripts put a value, if its shapes pass a test.
fn Flow.readers_of(self, passes: fn(Set<Shape>) -> Bool) -> Set<Node> {
  var found = Set<Node>()
  for cell, contents in @cells {
    if cell is :value(_) | :variable(_) | :result(_, _) | :items(_) | :entry(_, _)
        and contents.is_written
        and passes(contents.shapes) {
      found.add_all(contents.readers)
    }
  }

  found
}

// Returns a cell's shapes, and has the node run again if it gets more.
fn Flow.watch(edit self, node: Node, cell: Cell) -> List<Shape> {
  edit contents = @cells.get_or_insert_by(cell, () => Contents {})
  contents.readers.add(node)
  contents.shapes.keys()
}

fn Flow.value(edit self, node: Node, step: StepId) -> List<Shape> {
  @watch(node, :value(node.beside(step)))
}

fn Flow.add(edit self, cell: Cell, shapes: [Shape]) {
  program = copy @program
  edit contents = @cells.get_or_insert_by(cell, () => Contents {})
  contents.is_written = true
  size_before = contents.shapes.size
  for shape in shapes {
    if cell is :value(_) and shape is :other(made) and @sources.get(made.step) is some(source) {
      contents.shapes.add(source.shape(made))
    } else if shape is :other(made) and not is_always_kept(program, made) {
      if contents.unknowns < unknowns_kept and contents.shapes.add(shape) { contents.unknowns += 1 }
    } else if shape is :object(class, some(_)) and cell is not :objects(_) {
      if contents.objects < objects_kept {
        if contents.shapes.add(shape) { contents.objects += 1 }
      } else if not contents.shapes.has(shape) {
        contents.shapes.add(:object(class, none))
      }
    } else {
      contents.shapes.add(shape)
    }
  }

  if contents.shapes.size == size_before { return }
  for reader in contents.readers.keys() { @schedule(reader) }
}

fn is_always_kept(program: Program, made: Node) -> Bool {
  op = program.steps[made.step].op
  op is :text(_) or (op is :length(_) and not program.whole_rows.comparisons.is_empty())
}

// Returns what the node's value may be.
fn Flow.run(edit self, node: Node) -> List<Shape> {
  program = copy @program
  match program.steps[node.step].op {
    :nothing => [:nothing]
    :number(_) => [:number(node.step)]
    :text(_) => [:other(Node { step: node.step, context: 0 })]
    :opaque(operands) | :bundle(operands) =>
      @use_whole(node, operands.flat_map(step => @value(node, step)))
    :either(choices) => choices.flat_map(step => @value(node, step))
    :condition(tested) =>
      @use_whole(node, @value(node, tested).filter(shape => shape is :number(_)))
    :load(variable) => @watch(node, :variable(variable))
    :store(variable, stored) => {
      @define_variable(variable, @value(node, stored))
      []
    }
    :item(source) => @items_of(node, source)
    :index(base, position) => @value(node, base).flat_map(shape => @index(node, shape, position))
    :slice(slicing) => {
      // A number is left to the planner. A bound may also be a label, as in pandas.
      for bound in [slicing.start, slicing.stop] {
        step = bound else continue
        _ = @use_whole(node, @value(node, step).filter(shape => shape is not :number(_)))
      }

      @value(node, slicing.base).flat_map(shape => @slice(node, shape))
    }
    :function(scope) => @define(node, scope)
    :parameter(_) | :mark => []
    :call(call) => @value(node, call.callee).flat_map(callee => @call(node, callee, call))
    :give(given) => {
      @add(:result(program.steps[node.step].scope, node.context), @value(node, given))
      []
    }
    :unpack(_) => []
    :part(part) => @part(node, part)
    :display(display) => @display(node, display)
    :store_item(base, position, value) => {
      @store_item(node, base, position, value)
      []
    }
    :method(name, call) =>
      @value(node, call.callee).flat_map(shape => @method(node, shape, name, call))
    :join(left, right) => @join(node, left, right)
    :grow(target, added) => @value(node, target).flat_map(shape => @grow(node, shape, added))
    :reshape(target) => @value(node, target).flat_map(shape => @reshape(node, shape))
    :duplicate(original) => @value(node, original).flat_map(shape => @duplicate(node, shape))
    :dict_value(dict) => @value(node, dict).flat_map(shape => {
      if shape is :collection(made) { @look_up(node, made, none) } else { @item(node, shape) }
    })
    :cell(source) => @value(node, source).flat_map(shape => {
      if shape is :row(_) { [:other(node)] } else { @item(node, shape) }
    })
    :map(source, element) => @value(node, source).flat_map(shape => @map(node, shape, element))
    :length(measured) =>
      @use_whole(node, @value(node, measured).filter(shape => shape is :line(_, _)))
    :as_file(source) => @value(node, source).flat_map(shape => match shape {
      :file(origin, extent) | :line(origin, extent) => [
        :file(origin, Extent { ..extent, piece: :ended }),
      ]
      :other(origin) => [:file(origin, Extent {})]
      else => @use_whole(node, [shape])
    })
    :as_path(name) => @use_whole(node, @value(node, name))
    :module(scope) => [:module(scope)]
    :class(class, bases) => @define_class(node, class, bases)
    :attribute(holder, name) => @value(node, holder)
      .flat_map(shape => @or_replaced(node, shape, @attribute(node, shape, name)))
    :inherited(class, receiver, name) => classes_among(@value(node, class)).flat_map(skipped => {
      @value(node, receiver).flat_map(shape => @inherited(node, skipped, shape, name))
    })
    :manage(manager) => @value(node, manager).flat_map(shape => @manage(node, shape))
    :set_attribute(holder, name, value) => {
      for shape in @value(node, holder) { @set_attribute(node, shape, name, @value(node, value)) }
      []
    }
    :declared(_, given) =>
      @value(node, given).map(shape => if shape is :other(_) { :row(node) } else { shape })
    :dynamic | :extras | :imported(_, _) | :override(_) => [:other(node)]
    :read_table(lines) =>
      @use_whole(node, @value(node, lines).filter(shape => shape is not :line(_, _)))
    :open(path, _) => @value(node, path).filter_map(shape => @open(node, shape))
    :parse(lines, _) => {
      _ = @use_whole(node, @value(node, lines).filter(shape => shape is not :line(_, _)))
      [:row(node)]
    }
    :collect(item) => @collect(node, @value(node, item))
  }
}

// Records that the node uses all of each value, including what it holds, and gives an unknown one.
fn Flow.use_whole(edit self, node: Node, shapes: [Shape]) -> List<Shape> {
  _ = graph.reachable(shapes, shape => @expose(node, shape))
  [:other(node)]
}

// Records the use of one value, and returns those that can be got out of it.
fn Flow.expose(edit self, node: Node, shape: Shape) -> List<Shape> {
  if @can_change(shape) { @add(exposure(shape), [shape]) }
  match shape {
    :nothing => {}
    :other(made) => if @is_length(made) { @leaks.get_or_insert(node, Set()).add(shape) }
    :number(_) | :file(_, _) | :line(_, _) | :row(_) => @leaks.get_or_insert(node, Set()).add(shape)
    :collection(made) => {
      @alter(made, :reshaped(node.step))
      return @watch(node, :items(made))
    }
    :function(scope) | :method(scope, _, _) => return @enter_from_outside(node, scope)
    :module(scope) => return @watch(node, :members(scope))
    :class(scope) | :object(scope, _) =>
      return @watch(node, :members(scope)) + @watch(node, :bases(scope))
  }

  []
}

// The rows that `use_whole` finds among these values and inside them.
pub fn Flow.rows_within(self, shapes: [Shape]) -> List<Shape> {
  graph.reachable(shapes, shape => @inside(shape)).keys().filter(shape => shape is :row(_))
}

// What code that isn't followed can get out of a value.
pub fn Flow.inside(self, shape: Shape) -> List<Shape> {
  match shape {
    :nothing | :other(_) | :number(_) | :file(_, _) | :line(_, _) | :row(_) => []
    :collection(made) => @items(made)
    :function(scope) | :method(scope, _, _) => @held_in(:result(scope, 0))
    :module(scope) => @held_in(:members(scope))
    :class(scope) | :object(scope, _) => @held_in(:members(scope)) + @bases_of(scope)
  }
}

fn Flow.can_change(self, holder: Shape) -> Bool {
  holder is :module(_) | :class(_) | :object(_, _)
    or (holder is :collection(made) and @kind_of(made) is not :tuple)
}

// A class's objects share their attributes, so they're all exposed together.
fn exposure(holder: Shape) -> Cell {
  :exposed(if holder is :object(class, _) { :object(class, none) } else { holder })
}

// Whether code that isn't followed may have changed what a value holds.
pub fn Flow.is_exposed(self, holder: Shape) -> Bool { not @held_in(exposure(holder)).is_empty() }

// What's found in a holder, given that unseen code may have put other positions in place of its
// own.
fn Flow.or_replaced(edit self, node: Node, holder: Shape, take found: List<Shape>) -> List<Shape> {
  if found.any(shape => shape is :number(_)) and not @watch(node, exposure(holder)).is_empty() {
    found.push(:other(node))
  }

  found
}

fn Flow.items_of(edit self, node: Node, step: StepId) -> List<Shape> {
  @value(node, step).flat_map(shape => @item(node, shape))
}

fn Flow.item(edit self, node: Node, source: Shape) -> List<Shape> {
  match source {
    :nothing => []
    :file(path, extent) => [:line(path, extent)]
    // A dict gives its keys, which aren't followed.
    :collection(made) => if @kind_of(made) is :dict {
      [:other(node)]
    } else {
      @look_up(node, made, none)
    }
    else => @use_whole(node, [source])
  }
}

fn Flow.index(edit self, node: Node, base: Shape, position: StepId) -> List<Shape> {
  if base is :row(_) { return [:other(node)] }
  if base is not :nothing { _ = @use_whole(node, @value(node, position)) }
  if base is :collection(made) { @look_up(node, made, @key(position)) } else { @item(node, base) }
}

fn Flow.slice(edit self, node: Node, base: Shape) -> List<Shape> {
  match base {
    :nothing => []
    :row(_) => [:row(node)]
    :file(_, _) => [base]
    :collection(_) => @collect(node, @item(node, base))
    else => @use_whole(node, [base])
  }
}

fn Flow.part(edit self, node: Node, part: Part) -> List<Shape> {
  Part { unpacking, number, .. } = part
  program = copy @program
  :unpack(pattern) = program.steps[unpacking].op else panic("a part names an unpacking")
  is_starred = pattern.targets[number].is_starred
  is_counted_from_start = not pattern.targets[..=number].any(target => target.is_starred)
  @value(node, part.source).flat_map(source => match source {
    :collection(made) if is_counted_from_start and @kind_of(made) is :tuple =>
      @look_up(node, made, :position(number))
    :row(_) => if is_starred { [:row(node.beside(unpacking))] } else { [:other(node)] }
    else => {
      items = @item(node, source)
      if is_starred { @collect(node, items) } else { items }
    }
  })
}
