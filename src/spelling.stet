// Recognizes a path that's written out again, in the same words.
import ./flow { Flow, Node, Shape }
import ./ingredients
import ./invocations
import ./paths
import ./steps { Python, StepId }

// One way that a path is written, and the node where it is.
data Spelling { words: Text, made: Node }

type Speller { flow: read Flow, known: Map<StepId, Text> = Map() }

// For each of some origins, which of the `others` have its path.
pub fn matches(flow: Flow, origins: [Node], others: [Node]) -> Map<Node, List<Node>> {
  var speller = Speller { flow }
  var by_words = Map<Text, List<(Node, Node)>>()
  var found = Map<Node, List<Node>>()
  for other in others {
    for spelling in speller.spellings(other) {
      by_words.get_or_insert(spelling.words, []).push((other, spelling.made))
    }
  }

  for origin in origins {
    for spelling in speller.spellings(origin) {
      for (other, made) in by_words.get(spelling.words) else continue {
        var compared = Set<(Node, Node)>()
        if speller.are_given_the_same(spelling.made, made, edit compared) {
          found.get_or_insert(origin, []).push(other)
        }
      }
    }
  }

  found
}

fn Speller.spellings(edit self, origin: Node) -> List<Spelling> {
  paths.behind(@flow, origin).flat_map(shape => match shape {
    :other(made) => @spellings_of_name(made)
    :line(made, _) => [Spelling { words: "a line of {@words(made.step)}", made }]
    else => panic("only unknown values and lines are behind a path")
  })
}

fn Speller.spellings_of_name(edit self, made: Node) -> List<Spelling> {
  flow = @flow
  var all_words: List<Text> = [@words(made.step)]
  match flow.step(made.step).op {
    // An item goes by where its list was made, whichever variable holds that.
    :item(list) | :cell(list) | :dict_value(list) => {
      lists = flow.unknowns(made, list)
        .map(source => Spelling { words: @words(source.step), made: source })
      if not lists.is_empty() { return lists }
    }
    :imported(name, _) => all_words.push(invocations.last_part(name))

    // The arguments may be under another name, as after `from sys import argv`.
    :index(base, position) => if flow.step(position).op is :number(number)
        and flow.unknowns(made, base).any(source => @words(source.step) == "sys.argv") {
      all_words.push_unique("sys.argv[{number.value}]")
    }
    else => {}
  }

  all_words.map(words => Spelling { words, made })
}

fn Speller.words(edit self, id: StepId) -> Text {
  flow = @flow
  match flow.step(id).op {
    :text(text) => "'{text}'"
    :imported(name, _) => name
    :parameter(_) => flow.quote(id).cut(':').0.trim()
    else => @known.get_or_insert_by(
      id,
      () => Python.respell(flow.source(id, flow.step(id).span).utf8_lossy()),
    )
  }
}

// A helper that builds paths has the same words for all of them, so there it's the pieces that
// have to be written again. Where that isn't known, they're taken to be.
fn Speller.are_given_the_same(
  edit self,
  a: Node,
  b: Node,
  edit compared: Set<(Node, Node)>,
) -> Bool {
  if a.step != b.step or a == b or not compared.add((a, b)) { return true }
  flow = @flow
  ingredients.of_path(flow, a.step).all(piece => {
    seconds = flow.operand(b, piece)
    flow.operand(a, piece)
      .any(first => seconds.any(second => @are_alike(first, second, edit compared)))
  })
}

fn Speller.are_alike(
  edit self,
  first: Shape,
  second: Shape,
  edit compared: Set<(Node, Node)>,
) -> Bool {
  match (first, second) {
    (:number(a), :number(b)) => @words(a) == @words(b)
    (:other(a), :other(b)) => {
      others = @spellings(b)
      @spellings(a).any(
        one => others.any(
          other => one.words == other.words
            and @are_given_the_same(one.made, other.made, edit compared)
        )
      )
    }
    else => true
  }
}
