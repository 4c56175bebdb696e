import random { Rng }
import ./convert { convert }
import ./graph { Graph }
import ./report { report }
import ./settings { NodeLimit, Settings }
import ./sketch { recording_of }

fn draw_frames(edit rng: Rng) -> List<Text> {
  List.filled_by(rng.below(5), _ => ["f", "g", "h", "i"][rng.below(4)])
}

// Joins each start to its end with a call of `f`.
fn stacks_of(starts: [List<Text>], ends: [List<Text>]) -> List<Text> {
  List.filled_by(starts.size, at => "{starts[at].join(" ")} f {ends[at].join(" ")} 1").sorted()
}

// The calls that each stack has. How often it has one only says how deep a recursion went.
fn calls_on(stacks: [Text]) -> List<List<Text>> {
  stacks
    .map(stack => {
      words = stack.words().list()
      Set.of(List.filled_by(words.size, at => "{words.get(at - 1) else ""}>{words[at]}"))
        .keys()
        .sorted()
    })
    .sorted()
}

fn are_level(starts: [List<Text>], functions: [Text]) -> Bool {
  functions.all(
    each => starts[0].count(name => name == each) == starts[1].count(name => name == each)
  )
}

fn is_said_to_lose_nothing(graph: Graph) -> Bool {
  report(graph, "title", top: 9).ends_with("No lost calling context was found.\n")
}

// This knows nothing of how losses are measured. If a graph could have come from either of two
// recordings, it has lost something. Only how deep a recursion went isn't counted as a loss, so the
// stacks trade their ends at the same depth of `f`, and of any other function that's split. Or they
// do at the same depth of each unsplit function in those ends, and then a warning will do.
test "two recordings that differ can't share a graph that's said to lose nothing" (seed: u64) {
  var rng = random.new(seed)
  settings = Settings {
    max_nodes: 99,
    min_percent: 0,
    max_copies: rng.below(3),
    split: each([], ["f"], ["f", "g"]),
  }

  aligned = settings.split + ["f"]
  for _ in 0..50 {
    starts = List.filled_by(2, _ => draw_frames(edit rng))
    ends = List.filled_by(2, _ => draw_frames(edit rng))
    is_level = are_level(starts, aligned)
    unsplit = (ends[0] + ends[1] + ["f"]).filter(function => not settings.split.has(function))
    if not is_level and not are_level(starts, unsplit) { continue }

    (stacks, traded) = (stacks_of(starts, ends), stacks_of(starts, ends.reversed()))
    first = convert(recording_of(stacks), settings)
    second = convert(recording_of(traded), settings)
    is_silent = if is_level { first.lost.is_empty() } else { is_said_to_lose_nothing(first) }
    if first.file_text() == second.file_text() and is_silent {
      expect calls_on(stacks) == calls_on(traded)
    }
  }
}

// The labels of all that a viewer shows below a function, by following the graph's calls.
fn reached_from(graph: Graph, label: Str) -> Set<Text> {
  var reached = graph.nodes.filter(node => node.shown_name() == label).map(node => node.id)
  for _ in graph.nodes {
    for call in graph.calls {
      if call.caller is some(id) and reached.has(id) { reached.push_unique(call.callee) }
    }
  }

  Set.of(reached.map(id => "{graph.nodes[id].shown_name()}"))
}

// This knows nothing of how losses are measured. Each stack has a start and an end of its own, and
// shares what's between.
test "a graph that's said to lose nothing never leads from a caller to another's callee" (
  seed: u64,
) {
  var rng = random.new(seed)
  words = ["f ", "g ", "h ", "p@libc ", "q@libc ", "?gl ", "=> f "]
  for _ in 0..20 {
    shared = List.filled_by(1 + rng.below(5), _ => words[rng.below(words.size)]).join("")
    lines = List.filled_by(2 + rng.below(2), at => "a{at} {shared}x{at} {1 + rng.below(9)}")
    graph = convert(recording_of(lines), Settings {
      max_nodes: 99,
      min_percent: 0,
      split: [["f", "g", "absent"][rng.below(3)]],
      fold: [["libc", "absent"][rng.below(2)]],
    })

    if is_said_to_lose_nothing(graph) { expect not reached_from(graph, "a0").has("x1") }
  }
}

// In both stacks, the node `g <- f` has one call, but it's the second of `g` in one of them.
test "a split node's outer call isn't compared with one that has another number" {
  recording = recording_of(["f h g f g 1", "f i f g g 1"])
  settings = Settings { max_nodes: 99, min_percent: 0, split: ["f"] }
  expect convert(recording, settings).lost.map(loss => loss.call_number) == [1]
  graph = convert(recording, Settings { ..settings, split: ["f", "g"] })
  expect graph.lost.is_empty() and graph.uncompared == ["g"]
}

fn cut_short(lines: [Text], max_nodes: NodeLimit = 99) -> List<Text> {
  settings = Settings { max_nodes, min_percent: 0, max_copies: 0 }
  convert(recording_of(lines), settings).cut_short
}

test "functions that were cut short are listed once each and in order, folded or not" {
  (r, q) = ("r ".repeat(70), "q ".repeat(70))
  lines: List<Text> = ["a {r}x r 60", "b {r}y r 40", "a {q}x {q}x q 6", "b {q}y {q}y q 4"]
  expect cut_short(lines, max_nodes: each(1, 99)) == ["q", "r"]
}

test "[other] as a whole is listed if its search was cut short" {
  calls = "k p ".repeat(40)
  lines: List<Text> = ["a {calls}x k p 6", "b {calls}y k p 4", "a b k x y 99", "z 1"]
  expect cut_short(lines, max_nodes: 6) == ["[other]", "p"]
}

test "a function isn't cut short if its calls are alike, though they differ from the rest" {
  calls = "r ".repeat(70)
  expect cut_short(["a {calls}x 6", "a {calls}y 3", "b {calls}x 2", "b {calls}y 1", "c r z 5"])
    .is_empty()
}

test "a function isn't cut short if the limit can't hide more than was found, by any of its calls" {
  calls = "r ".repeat(70)
  lines: List<Text> = ["a {calls}x r 6", "b {calls}y r 4"]
  expect cut_short(lines) == ["r"]
  expect cut_short(lines + ["c r x r 60", "d r y r 40"]).is_empty()
}

test "a long chain of functions that all depend on its start doesn't swamp the graph" {
  names = List.filled_by(200, at => "c{at}")
  var lines = List.filled_by(names.size, at => "a {names[..at + 1].join(" ")} 1")
  lines.push("b {names.join(" ")} 1")
  settings = Settings { max_nodes: 10, min_percent: 0.1 }
  expect convert(recording_of(lines), settings).file_text().size < 15_000
}
