import random
import ./convert { convert }
import ./drawn { draw_recording }
import ./plain_stacks { plain_stacks }
import ./settings { Settings }
import ./sketch { recording_of }

const one_copy = Settings { max_nodes: 99, min_percent: 1, max_copies: 1 }

test "a report with every part" {
  var recording = recording_of([
    "a f x 6000",
    "b f y 4000",
    "a g 300",
    "b g ?gl 200",
    "a h x 20",
    "b h y 110",
    "post => ? 1",
    "p q 2",
  ])
  recording.tasks.clear()
  expected = """
    title
    10,633 samples in 11 nodes
    Folded into [other]: 2 functions, 2 self samples
    Unknown in no module: 1 address, 1 self sample
    Unknown in gl: 1 address, 200 self samples
    Launched by an unrecorded task: 1 sample

    Copies that keep their callers apart:
    inclusive  self  function <- callers
        4,000     0  f <- b

    Calling context that the graph loses:
    misplaced   of  actual  implied  in               function <- callers
          120  200     200       80  [unknown in gl]  g <- b
    and 1 more in the graph's file

    """
  expect report(convert(recording, one_copy), "title", top: 1) == expected
}

test "a graph that loses nothing says so" {
  expect report(convert(recording_of(["main 1"]), one_copy), "title", top: Int.max_value())
    == "title\n1 sample in 1 node\n\nNo lost calling context was found.\n"
}

test "names can't control the terminal" {
  var recording = recording_of(["a\u{1b} f 6", "b\u{1b} f ?gl 4"])
  recording.modules[0].name = "gl\u{1b}"
  expect not report(convert(recording, one_copy), "\u{1b}", top: 9).contains("\u{1b}")
}

test "the names of mixed copies can't control the terminal" {
  recording = recording_of(["a f\u{1b} g\u{1b} f\u{1b} x 6", "b f\u{1b} g\u{1b} f\u{1b} y 4"])
  expect report(convert(recording, one_copy), "title", top: 9)
    .ends_with("f\u{fffd}        g\u{fffd}\n")
}

test "a dependence on a caller inside the recursion is reported, though no copy can keep it" {
  graph = convert(recording_of(["main f a f x 6", "main f b f y 4"]), one_copy)
  expect report(graph, "title", top: 9).contains("f (innermost) <- b\n")
}

test "a dependence on the task that launched a nested task is reported" {
  lines: List<Text> = ["main post => run a post => run x 6", "main post => run b post => run y 4"]
  expect report(convert(recording_of(lines), one_copy), "title", top: 9)
    .contains("run (innermost) <- post <- b\n")
}

test "functions with one name in different modules are told apart" {
  recording = recording_of(["main init f x 60", "main init@gl f y 40", "main init@net f z 30"])
  graph = convert(recording, Settings { max_nodes: 99, min_percent: 0 })
  expect graph.nodes.filter(node => node.name == "init").map(node => node.label)
    == ["init (app)", "init (gl)", "init (net)"]
  expect report(graph, "title", top: 9).lines()[5..7]
    == ["       60     0  f <- init (app)", "       30     0  f <- init (net)"]
}

test "a loss's function and callee are told from others with their names" {
  recording = recording_of(["a f f@gl x 6", "b f f@gl x@net 4"])
  expect report(convert(recording, one_copy), "title", top: 9)
    .ends_with("  x (net)  f (gl) <- f (app) <- b\n")
}

test "a copied function is told from another with its name" {
  recording = recording_of(["main a f@gl x 6", "main b f@gl y 4", "f 1"])
  expect report(convert(recording, one_copy), "title", top: 9).contains("  f (gl) <- b\n")
}

test "a dependence is reported whether its callers, its callees or the function itself is folded" {
  recording = recording_of(["main a f x 30", "main b f y 30"])
  graph = convert(recording, Settings { max_nodes: each(1..=6), min_percent: 0.1 })
  expect report(graph, "title", top: 9).lines().any(line => {
    line.words().list() == ["15", "30", "30", "15", "x", "f", "<-", "a"]
  })
}

test "the context that's lost by merging functions that each have one caller is reported" {
  recording = recording_of(["a p x 3", "b q y 2", "a 9", "b 9", "x 9", "y 9"])
  expect report(convert(recording, Settings { max_nodes: 5, min_percent: 0 }), "title", top: 9)
    .ends_with("  y   [other] <- b\n")
}

test "a dependence is reported though the function is called again further in" {
  lines: List<Text> = each(["a f g f x 6", "b f h f x 4"], ["f a f g f x 6", "f b f h f x 4"])
  expect report(convert(recording_of(lines), one_copy), "title", top: 9).lines().any(line => {
    line.words().list().first_items(6) == ["3", "4", "4", "1", "h", "f"] and line.ends_with("<- b")
  })
}

test "a dependence is reported though it's in unknown or folded code that's entered again" {
  unknown = recording_of(["?gl a ?gl x ?gl 6", "?gl b ?gl y ?gl 4"])
  expect convert(unknown, one_copy).lost.map(loss => (loss.via, loss.callee)) == [(["b"], "y")]

  folded = recording_of(["a p x r 3", "b q y r 2", "a 9", "b 9", "x 9", "y 9"])
  graph = convert(folded, Settings { max_nodes: 5, min_percent: 0 })
  expect graph.lost.any(loss => graph.nodes[loss.node].kind is :other and loss.via == ["b"])
}

test "a loss says which copy it's in" {
  lines: List<Text> = ["a f p f x 60", "a f q f y 40", "b f p f y 59", "b f q f x 40"]
  expect report(convert(recording_of(lines), one_copy), "title", top: 9).lines().last_items(2) == [
    "       24  40      40       16  y   f (innermost) <- q",
    "       24  40      40       16  x   f (innermost) <- q (in the copy f <- b)",
  ]
}

test "no loss reads the same as it would in another node of its function" (seed: u64) {
  var rng = random.new(seed)
  roomy = Settings { max_nodes: 5 + rng.below(20), min_percent: 0 }
  graph = convert(draw_recording(edit rng), roomy)
  text = report(graph, "title", top: Int.max_value())
  for at, loss in graph.lost {
    label = graph.nodes[loss.node].shown_name()
    for rival in graph.nodes.filter(node => node.shown_name() == label and node.id != loss.node) {
      var moved = copy graph
      moved.lost[at].node = rival.id
      expect report(moved, "title", top: Int.max_value()) != text
    }
  }
}

test "a search that stopped short of a dependence says so" {
  calls = "r ".repeat(70)
  differs = recording_of(["main a {calls}x r 600", "main b {calls}y r 400"])
  expect report(convert(differs, one_copy), "title", top: 9).ends_with(
    "nodes\n\nNo lost calling context was found.\nFunctions not searched beyond 64 callers: 1\n"
  )

  alike = recording_of(["main a {calls}x 600", "main b {calls}x 400"])
  expect report(convert(alike, one_copy), "title", top: 9)
    .ends_with("nodes\n\nNo lost calling context was found.\n")
}

const two_nodes = Settings { max_nodes: 2, min_percent: 0.1 }

test "a folded function's loss is only counted if it's under the smallest share" {
  at = recording_of(["a f x 6", "b f y 4", "z 2990"])
  expect report(convert(at, two_nodes), "title", top: 9).lines().last_items(4) == [
    "",
    "Calling context that the graph loses:",
    "misplaced  of  actual  implied  in  function <- callers",
    "        3   4       4        1  y   f <- b",
  ]

  under = recording_of(["a f x 6", "b f y 4", "z 2991"])
  expect report(convert(under, two_nodes), "title", top: 9)
    .ends_with("10 self samples\n\nUnlisted losses in [other]: 1, the largest misplacing 3\n")
}

test "a folded function's loss is only counted if as many as the node limit come before it" {
  recording = recording_of([
    "a f x 60", "b f y 40", "a g x 30", "b g y 20", "a h x 6", "b h y 4", "a k x 1", "b k y 1",
    "z 1000",
  ])
  expect report(convert(recording, two_nodes), "title", top: 1).lines().last_items(3) == [
    "       24  40      40       16  y   f <- b",
    "and 1 more in the graph's file",
    "Unlisted losses in [other]: 2, the largest misplacing 3",
  ]
}

test "unlisted losses come before the searches that were cut short" {
  calls = "r ".repeat(70)
  recording = recording_of(["a {calls}x r 6", "b {calls}y r 4", "a f p 6000", "b f q 4000"])
  graph = convert(recording, Settings { max_nodes: 1, min_percent: 50 })
  expect report(graph, "title", top: 9).lines().last_items(3) == [
    "",
    "Unlisted losses in [other]: 1, the largest misplacing 2,400",
    "Functions not searched beyond 64 callers: 1",
  ]
}

test "each uncompared function has a line at the report's end, whatever the limit on rows" {
  calls = "r ".repeat(70)
  recording =
    recording_of(["a {calls}x r 6", "b {calls}y r 4", "f f f 9", "Z\u{1b} ".repeat(3) + "1"])
  graph = convert(recording, Settings { ..one_copy, split: ["f", "Z\u{1b}"] })
  expect report(graph, "title", top: 1).lines().last_items(3) == [
    "Functions not searched beyond 64 callers: 1",
    "Calls at different depths weren't compared: Z\u{fffd}",
    "Calls at different depths weren't compared: f",
  ]
}

fn numbered(from: Int, down_to: Int) -> Text {
  List.filled_by(from - down_to + 1, at => "c{from - at}").join(" <- ")
}

test "a chain of more than 64 callers shows where it was cut" {
  (count, expected) = each(
    (63, numbered(63, 1)),
    (64, "{numbered(64, 33)} <- (1 more) <- {numbered(31, 1)}"),
    (200, "{numbered(200, 169)} <- (137 more) <- {numbered(31, 1)}"),
  )
  shared = List.filled_by(count, at => "c{at + 1}").join(" ")
  recording = recording_of(["a {shared} f x 6", "b {shared} f y 4"])
  graph = convert(recording, Settings { max_nodes: 500, min_percent: 0.1, max_copies: 0 })
  expect report(graph, "title", top: 9)
    .ends_with("\n        3   4       4        1  y   f <- {expected} <- b\n")
}

// A drawn recording may have modules and tasks that no sample leads to.
test "a module is listed as unmatched just if no joined stack has its code" (seed: u64) {
  var rng = random.new(seed)
  recording = draw_recording(edit rng)
  frames = plain_stacks(recording).flat_map(stack => stack.frames)
  fold: List<Text> = ["app", "gl", "net"]
  expected = fold
    .filter(module => not frames.any(frame => frame.function.module == module))
    .map(module => "No module matches: {module}")

  graph = convert(recording, Settings { ..one_copy, fold, keep: ["a"] })
  lines = report(graph, "title", top: 9, modules: fold).lines().map(line => "{line}")
  expect lines.filter(line => line.starts_with("No module")) == expected
}
