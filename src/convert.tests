import random { Rng }
import ./drawn { draw_recording }
import ./model { expect_matches_model, function_of, functions_in, plain_labels, root }
import ./plain_choices {
  Choice, always_folded, choose, copies_fifth, direct_callers, fewest_nodes, inclusive,
  is_worth_a_node, never_folded, own, plain_choices, unmade_copies,
}
import ./plain_stacks { Stack, plain_stacks }
import ./recording { Invalid }
import ./settings { Percent }
import ./sketch { recording_of }

fn names(lines: [Text], settings: Settings) -> List<Text> {
  convert(recording_of(lines), settings).nodes.map(node => node.name)
}

test "the smallest share is a percentage of all the samples" {
  lines: List<Text> = ["a 997", "b 1", "c 1", "d 1"]
  expect names(lines, Settings { max_nodes: 9, min_percent: 0.1 }) == ["a", "b", "c", "d"]
  expect names(lines, Settings { max_nodes: 9, min_percent: 0.101 }) == ["a", "[other]"]
}

test "a limit that would hide unknown addresses is refused" {
  expect names(["?gl ?net 1"], Settings { max_nodes: 2, min_percent: 0 }).size == 2
  expect names(["?gl ?net main 1"], Settings { max_nodes: 2, min_percent: 0 }) fails Invalid {
    reason: "its unknown addresses can't stay visible in under 3 nodes",
  }
}

test "a recording with no samples has an empty graph" {
  expect names([], Settings { max_nodes: 1, min_percent: 100 }).is_empty()
}

test "a copy has its own counts and calls, and shares no sample with its original" {
  graph = convert(recording_of(["a f g f x 6", "b f g f y 3", "b f 1"]), Settings {
    max_nodes: 99,
    min_percent: 0,
    max_copies: 1,
  })

  [original, copied] = graph.nodes.filter(node => node.name == "f") else panic("f has one copy")
  expect original.via is none and original.own == 0 and original.inclusive == 6
  expect copied.via == ["b"] and copied.own == 1 and copied.inclusive == 4
  expect graph.calls
      .filter(call => call.caller == copied.id)
      .map(call => graph.nodes[call.callee].name)
    == ["g", "y"]
}

test "a copy can take a minor function's place, unless copies are turned off" {
  lines: List<Text> = ["a f 60", "b f y 40", "c 3", "d 2", "e 1"]
  expect names(lines, Settings { max_nodes: 7, min_percent: 0 })
    == ["f", "f", "a", "y", "b", "c", "[other]"]
  expect names(lines, Settings { max_nodes: 7, min_percent: 0, max_copies: 0 })
    == ["f", "a", "y", "b", "c", "d", "e"]
}

test "room that copies don't need goes back to functions" {
  lines: List<Text> = ["a 6", "b 5", "c 4", "d 3", "e 2", "f 1"]
  expect names(lines, Settings { max_nodes: 6, min_percent: 0 }) == ["a", "b", "c", "d", "e", "f"]
}

test "a copy that's needless once functions are unfolded gives its room to them" {
  lines: List<Text> = ["a b c 38", "d e f 44", "g h c 16", "i 48", "j h 36", "k 45"]
  expect names(lines, Settings { max_nodes: 11, min_percent: 0 }).sorted().join("") == "abcdefghijk"
}

// The pool's four copies need room for five, and `h` is worth a copy too, if it isn't folded.
fn pool_beside(costlier_than_h: Int) -> List<Text> {
  var lines: List<Text> = ["a run 1000", "b run z 1000", "a h 4", "b h m39 3"]
  for job in 0..3 { lines.extend(["a run g{job} x 100", "b run g{job} y 100"]) }
  for minor in 0..40 {
    lines.push("m{minor} {if minor < costlier_than_h { 9 } else { 1 }}")
  }

  lines
}

test "a function that gets one of the fifth's spare nodes gets its copy too, if both fit" {
  lines = pool_beside(costlier_than_h: 23)
  graph = convert(recording_of(lines), Settings { max_nodes: 40, min_percent: 0 })
  expect graph.nodes.size == 40
  expect graph.nodes.filter(node => node.via is not none).map(node => node.name)
    == ["run", "g0", "g1", "g2", "h"]
}

test "a function whose copy doesn't fit gets the spare node, and takes none from other copies" {
  lines = pool_beside(costlier_than_h: 15)
  graph = convert(recording_of(lines), Settings { max_nodes: 30, min_percent: 0 })
  expect graph.nodes.size == 30 and graph.nodes.any(node => node.name == "h")
  expect graph.nodes.filter(node => node.via is not none).map(node => node.name)
    == ["run", "g0", "g1", "g2"]
}

test "a function that's named is kept ahead of costlier ones" {
  lines: List<Text> = ["a 990", "b 7", "c 2", "d 1"]
  expect names(lines, Settings { max_nodes: 9, min_percent: 1, keep: ["d"] })
    == ["a", "d", "[other]"]
  expect names(lines, Settings { max_nodes: 2, min_percent: 0, keep: ["d"] }) == ["d", "[other]"]
}

test "the minimum has one more node only if a function is left" {
  settings = Settings { max_nodes: 2, min_percent: 0, keep: ["a", "b"] }
  expect names(["a b 1"], settings) == ["b", "a"]
  expect names(["a b c 1"], settings) fails Invalid {
    reason: "what you named can't stay visible in under 3 nodes",
  }
}

test "the largest limits work" {
  settings = Settings { max_nodes: Int.max_value(), min_percent: 0, max_copies: Int.max_value() }
  expect names(["a f 2", "b f a 1"], settings).count(name => name == "f") == 2
}

// So few kinds of address make recursion and shared callers common.
table Word | sketch: Str {
  a        | "a"
  b        | "b"
  c        | "c"
  d        | "d"
  inlined  | "e+a+f"
  gl       | "?gl"
  net      | "?net"
  nowhere  | "?"
}

data Step { word: Word, is_launched: Bool }
data Line { steps: List<Step>, count: Weight }
type Weight = Int where 1 <= it <= 1000
type Few = Int where 1 <= it <= 30

fn Line.sketch(self) -> Text {
  words = @steps.map(step => "{if step.is_launched { "=> " } else { "" }}{step.word.sketch}")
  "{words.join(" ")} {@count}"
}

fn recording_from(lines: [Line]) -> Recording { recording_of(lines.map(line => line.sketch())) }

fn refusal(recording: Recording, settings: Settings) -> Text? {
  _ = convert(recording, settings) catch invalid { return invalid.reason }
  none
}

fn expect_rules_hold(take recording: Recording, settings: Settings) {
  stacks = plain_stacks(recording)
  recorded = functions_in(stacks)
  unknown = recorded.filter(function => function.kind is :unknown)
  required = never_folded(stacks, settings)
  fewest = fewest_nodes(stacks, settings)
  if settings.max_nodes < fewest {
    expect refusal(recording, settings)?.ends_with(" under {fewest} nodes") == true
    return
  }

  graph = convert(recording, settings)
  expect graph.nodes.map(node => Choice { name: node.shown_name(), via: node.via else [] })
    == plain_choices(stacks, settings)
  expect_matches_model(graph, stacks, settings)
  expect graph.nodes.size <= settings.max_nodes
  copy_count = graph.nodes.count(node => node.via is not none and node.split is none)
  expect copy_count <= (settings.max_copies else settings.max_nodes)

  expect_no_copy_is_dropped(graph, stacks, settings, copy_count)
  expect graph.nodes.sum(node => node.own) == recording.samples.sum(sample => sample.count)
  expect graph.folded.sum(code => code.own)
    == graph.nodes.filter(node => node.kind is :other).sum(node => node.own)

  // All of a function's copies together count each of its samples once.
  for function in recorded {
    nodes = graph.nodes.filter(node => function_of(node) == function)
    if nodes.is_empty() and not required.has(function) { continue }
    expect nodes.sum(node => node.inclusive) == inclusive(stacks, function)
    expect nodes.sum(node => node.own) == own(stacks, function)
  }

  expect graph.nodes.all(node => node.own <= node.inclusive)
  expect_copies_hold_their_calls(graph, stacks)

  kept = graph.nodes.filter(node => node.kind is :function).map(node => function_of(node))
  away = always_folded(stacks, settings)
  expect not kept.any(function => away.has(function))

  // No other is folded while a cheaper one is kept unasked, or while it's worth a free node.
  for function in recorded.filter(each => each.kind is :function and not kept.has(each)) {
    if away.has(function) { continue }
    cost = inclusive(stacks, function)
    expect kept.all(each => required.has(each) or inclusive(stacks, each) >= cost)
    expect graph.nodes.size == settings.max_nodes or not is_worth_a_node(cost, stacks, settings)
  }

  expect graph.unknown.size == unknown.size
  for code in graph.unknown {
    nodes = graph.nodes.filter(node => node.kind is :unknown and node.module == code.module)
    expect not nodes.is_empty() and code.addresses.values().sum() == nodes.sum(node => node.own)
  }

  recording.samples.reverse()
  expect convert(recording, settings).file_text() == graph.file_text()
}

// A copy that's worth making and fits in the copies' fifth is made, unless it's only called for by
// the functions that took the last nodes. Then it's no use to fold those and make room for it.
fn expect_no_copy_is_dropped(graph: Graph, stacks: [Stack], settings: Settings, copy_count: Int) {
  room_left = copies_fifth(stacks, settings) - copy_count
  dropped = unmade_copies(stacks, settings, graph.nodes).filter(each => each.via.size <= room_left)
  if dropped.is_empty() { return }

  free = settings.max_nodes - graph.nodes.size
  expect dropped.all(each => each.via.size > free)

  function_count = Set.of(graph.nodes.map(node => function_of(node))).size
  for fewer in 1..=room_left - free {
    choices = choose(stacks, settings, function_count - fewer)
    if choices.size > settings.max_nodes { continue }
    expect not dropped.any(each => choices.has(each))
    return
  }
}

// This doesn't use the model's way of placing calls in nodes.
fn expect_copies_hold_their_calls(graph: Graph, stacks: [Stack]) {
  labels = plain_labels(functions_in(stacks))
  for node in graph.nodes.filter(node => node.split is not none) {
    some([caller]) = node.via else continue
    function = function_of(node)
    for call in graph.calls.filter(call => function_of(graph.nodes[call.callee]) == function) {
      label = if call.caller is some(id) { graph.nodes[id].shown_name() } else { root }
      expect (call.callee == node.id) == (label == caller)
    }

    held = stacks.filter(stack => direct_callers(stack, function, labels).last() == caller)
    expect node.inclusive == inclusive(held, function) and node.own == own(held, function)
  }
}

test "any recording's graph matches the model" (
  lines: List<Line>,
  max_nodes: Few,
  min_percent: Few?,
  max_copies: Few?,
) {
  percent = Percent.units(1000 * (min_percent else 0))
  expect_rules_hold(recording_from(lines), Settings { max_nodes, min_percent: percent, max_copies })
}

// Many short stacks share enough callers to get chains of copies, which generated lists seldom do.
fn draw_busy_recording(edit rng: Rng) -> Recording {
  lines = List.filled_by(30, _ => {
    steps = List.filled_by(1 + rng.below(6), depth => {
      Step { word: Word.all[rng.below(depth + 2)], is_launched: rng.below(8) == 0 }
    })

    Line { steps, count: 1 + rng.below(50) }
  })

  recording_from(lines)
}

test "a busy recording's graph matches the model" {
  var rng = random.new(each(0..40))
  recording = draw_busy_recording(edit rng)
  expect_rules_hold(recording, Settings { max_nodes: 3 + rng.below(60), min_percent: 0 })
}

test "the graph of a recording with drawn tables and tasks matches the model" (seed: u64) {
  var rng = random.new(seed)
  expect_rules_hold(draw_recording(edit rng), Settings {
    max_nodes: 1 + rng.below(30),
    min_percent: Percent.units(rng.below(2) * rng.below(30_000)),
    max_copies: if rng.below(4) == 0 { rng.below(3) } else { none },
  })
}

// With recursion cut out, `f` has the same recorded callers on the first two stacks. But `p` and
// `q` are folded, which gives it different chains of callers in the graph.
test "a dependence that a copy keeps isn't reported for the recorded callers" {
  recording = recording_of(["k m q f x 40", "k p k m q f y 30", "k m f x 35", "a b c 99", "y 41"])
  settings = Settings { max_nodes: 11, min_percent: 0 }
  expect convert(recording, settings).nodes.filter_map(node => node.via).has(["[other]", "k"])
  expect_rules_hold(recording, settings)
}

test "a graph whose functions and copies compete for the nodes matches the model" (seed: u64) {
  var rng = random.new(seed)
  sketches = List.filled_by(4 + rng.below(12), _ => {
    words = List.filled_by(1 + rng.below(4), _ => "f{rng.below(20)}")
    "{words.join(" ")} {1 + rng.below(50)}"
  })

  settings = Settings { max_nodes: 6 + rng.below(14), min_percent: Percent.units(rng.below(3000)) }
  expect_rules_hold(recording_of(sketches), settings)
}

// The jobs' copies share their callers' copies, and some jobs are as cheap as the minor functions.
test "the graph of a thread pool beside more functions than fit matches the model" (seed: u64) {
  var rng = random.new(seed)
  var sketches: List<Text> = ["a run 100", "b run z 100"]
  for job in 0..1 + rng.below(5) {
    (pool, count) = (["run", "run pool"][rng.below(2)], 1 + rng.below([4, 40][rng.below(2)]))
    sketches.extend(["a {pool} g{job} x {count}", "b {pool} g{job} y {count}"])
  }

  for minor in 0..10 + rng.below(20) { sketches.push("m{minor} {1 + rng.below(8)}") }
  settings = Settings { max_nodes: 10 + rng.below(30), min_percent: 0 }
  expect_rules_hold(recording_of(sketches), settings)
}

test "a dependence behind recursion is found as far as 64 callers back" {
  depth = each(2, 63, 64)
  (first, second) = ("r a {"r ".repeat(depth)}f x 6", "r b {"r ".repeat(depth)}f y 4")
  recording = recording_of([first, second])
  settings = Settings { max_nodes: 99, min_percent: 0 }
  expect convert(recording, settings).lost.map(loss => (loss.via.size, loss.misplaced))
    == if depth < 64 { [(depth + 1, 3)] } else { [] }
  expect_rules_hold(recording, settings)
}

fn draw_words(edit rng: Rng, words: [Str]) -> Text {
  List.filled_by(rng.below(3), _ => "{words[rng.below(words.size)]} ").join("")
}

// The stacks differ at both ends of a recursion that's about as long as a search's limit.
fn draw_deep_recursion(edit rng: Rng) -> Recording {
  cycle = ["r ", "r q ", "r ?gl ", "r => q "][rng.below(4)]
  middle = cycle.repeat((60 + rng.below(10)) / if cycle == "r " { 1 } else { 2 })
  sketches = List.filled_by(2 + rng.below(3), _ => {
    start = draw_words(edit rng, ["a", "b", "r", "=> a"])
    "{start}{middle}{draw_words(edit rng, ["x", "y", "r"])}{["r ", ""][rng.below(2)]}{1 + rng.below(50)}"
  })

  recording_of(sketches)
}

test "a deep recursion's graph matches the model" {
  var rng = random.new(each(0..60))
  recording = draw_deep_recursion(edit rng)
  settings = Settings { max_nodes: 2 + rng.below(8), min_percent: 0, max_copies: rng.below(3) }
  expect_rules_hold(recording, settings)
}

test "the graph of a long chain with no recursion, whose losses are cut, matches the model" {
  var rng = random.new(each(0..10))
  middle = List.filled_by(61 + rng.below(10), at => "c{at} ").join("")
  sketches = List.filled_by(2 + rng.below(3), _ => {
    start = draw_words(edit rng, ["a", "b", "=> a"])
    "{start}{middle}{draw_words(edit rng, ["x", "y", "f"])}{1 + rng.below(50)}"
  })

  settings = Settings { max_nodes: 1 + rng.below(90), min_percent: 0, max_copies: 0 }
  expect_rules_hold(recording_of(sketches), settings)
}

fn draw_names(edit rng: Rng, names: [Str]) -> List<Text> {
  List.filled_by(rng.below(4), _ => "{names[rng.below(names.size)]}")
}

fn draw_settings(edit rng: Rng, names: [Str]) -> Settings {
  Settings {
    max_nodes: 1 + rng.below(40),
    min_percent: Percent.units(rng.below(2) * rng.below(30_000)),
    max_copies: if rng.below(4) == 0 { rng.below(3) } else { none },
    keep: draw_names(edit rng, names),
    split: draw_names(edit rng, names),
  }
}

test "a drawn recording's graph matches the model, whatever is named" (seed: u64) {
  var rng = random.new(seed)
  names = ["a", "b", "c", "a (gl)", "d (app)", "[other]", "[root]", "[no stack]", "[unknown]"]
  expect_rules_hold(draw_recording(edit rng), draw_settings(edit rng, names))
}

test "a busy graph where automatic copies meet split functions matches the model" {
  var rng = random.new(each(0..60))
  expect_rules_hold(draw_busy_recording(edit rng), Settings {
    max_nodes: 10 + rng.below(50),
    min_percent: Percent.units(rng.below(2) * rng.below(8000)),
    split: draw_names(edit rng, ["a", "b", "c", "d", "e"]),
  })
}

test "the graph of a deep recursion that's split matches the model" {
  var rng = random.new(each(0..30))
  recording = draw_deep_recursion(edit rng)
  split: List<Text> = [["r", "q"][rng.below(2)]]
  expect_rules_hold(recording, Settings { max_nodes: 6 + rng.below(12), min_percent: 0, split })
}

test "the graph of a split function with many minor callers matches the model" (seed: u64) {
  var rng = random.new(seed)
  sketches = List.filled_by(4 + rng.below(12), _ => {
    inner = draw_words(edit rng, ["f", "g", "h"])
    "m{rng.below(9)} f {inner}{["x", "y"][rng.below(2)]} {1 + rng.below(3)}"
  })

  expect_rules_hold(recording_of(sketches), Settings {
    max_nodes: 4 + rng.below(20),
    min_percent: Percent.units(rng.below(20_000)),
    split: ["f"] + draw_names(edit rng, ["g", "x", "m0"]),
  })
}

test "a drawn recording's graph matches the model, whatever is folded" (seed: u64) {
  var rng = random.new(seed)
  settings = draw_settings(edit rng, ["a", "b", "c (gl)", "d (app)", "[other]"])
  fold = draw_names(edit rng, ["app", "gl", "net", "a", ""])
  expect_rules_hold(draw_recording(edit rng), Settings { ..settings, fold })
}

// The libraries call back into the app and into each other, and one has unknown code too.
fn draw_library_calls(edit rng: Rng) -> Recording {
  words = ["a", "b", "c", "d", "a@gl", "e@gl", "f+e@gl", "g@net", "h@net", "?gl", "=> e@gl", "=> b"]
  sketches = List.filled_by(4 + rng.below(16), _ => {
    "m{rng.below(4)} {draw_words(edit rng, words)}{draw_words(edit rng, words)}{1 + rng.below(50)}"
  })

  recording_of(sketches)
}

test "a graph whose stacks go in and out of a folded module matches the model" (seed: u64) {
  var rng = random.new(seed)
  settings = draw_settings(edit rng, ["a", "a (app)", "e", "g", "absent", "gone"])
  fold = draw_names(edit rng, ["app", "gl", "net"]) + ["gl"]
  expect_rules_hold(draw_library_calls(edit rng), Settings { ..settings, fold })
}

// This doesn't use the model.
test "folding a module changes no count of a function that's still shown" (seed: u64) {
  var rng = random.new(seed)
  recording = draw_library_calls(edit rng)
  settings = Settings {
    max_nodes: 999,
    min_percent: 0,
    split: draw_names(edit rng, ["a", "b", "e"]),
  }

  whole = convert(recording, settings)
  folded = convert(recording, Settings { ..settings, fold: [["app", "gl", "net"][rng.below(3)]] })
  for node in folded.nodes.filter(node => node.kind is not :other) {
    before = whole.nodes.filter(each => function_of(each) == function_of(node))
    after = folded.nodes.filter(each => function_of(each) == function_of(node))
    expect after.sum(each => each.own) == before.sum(each => each.own)
    expect after.sum(each => each.inclusive) == before.sum(each => each.inclusive)
  }
}

test "a single minor function keeps its name if all of a folded module is kept" {
  lines: List<Text> = ["main draw@gl 99", "tiny 1"]
  settings = Settings { max_nodes: 9, min_percent: 5, fold: ["gl"] }
  expect names(lines, settings) == ["main", "[other]"]
  expect names(lines, Settings { ..settings, keep: ["draw"] }) == ["draw", "main", "tiny"]
}

test "a folded module's function is only kept for a split if it gets a copy" {
  settings = Settings { max_nodes: 9, min_percent: 10, split: ["f"], fold: ["gl"] }
  expect names(["main a@gl f 95", "main b@gl f 5"], settings) == ["f", "f", "main", "a", "[other]"]
}

test "the room that a folded module frees can go to a copy" {
  lines: List<Text> = ["a f 60", "f x 40", "p@gl q@gl 30"]
  settings = Settings { max_nodes: 5, min_percent: 0 }
  expect names(lines, settings) == ["f", "a", "x", "q", "p"]
  expect names(lines, Settings { ..settings, fold: ["gl"] }) == ["f", "f", "a", "x", "[other]"]
}

const split_f = Settings { max_nodes: 99, min_percent: 10, split: ["f"] }

fn vias(lines: [Text], name: Str) -> List<Text> {
  nodes = convert(recording_of(lines), split_f).nodes.filter(node => node.name == name)
  nodes.map(node => (node.via else []).join(" "))
}

test "a caller's share counts each sample once, and isn't added to other minor callers'" {
  expect vias(["a f 9", "b f 1"], "f") == ["a", "b"]
  expect vias(["a f 19", "a f b f b f b f 1"], "f") == ["", "a"]
  expect vias(["a f 17", "b f 1", "c f 1", "d f 1"], "f") == ["", "a"]
}

test "an automatic copy follows the call of a split function that called it" {
  expect vias(["f a f g x 6", "f b f g y 4"], "g") == ["", "f b"]
  expect vias(["a f h f g x 6", "b f h f g y 4"], "g") == [""]
}

test "an automatic copy follows the outermost call of a caller that isn't split" {
  (split, callee) = each(("absent", "x"), ("f", "y"))
  recording = recording_of(["b f c f g x 100", "c f b f g y 100"])
  graph = convert(recording, Settings { max_nodes: 99, min_percent: 0, split: [split] })
  copied = graph.nodes.find_where(node => node.name == "g" and node.via == ["f", "b"])
  expect copied is not none
  calls = graph.calls.filter(call => call.caller == copied)
  expect calls.map(call => graph.nodes[call.callee].name) == [callee]
}

test "of a split node's calls that tie, the outer is reported, whichever is sampled first" {
  var lines: List<Text> = [
    "a p f x f 5", "b p f y f 5",
    "c f a p f x f 5", "c f b p f y f 5",
  ]
  if each(false, true) { lines.reverse() }
  graph = convert(recording_of(lines), split_f)
  expect graph.lost
      .filter(loss => graph.nodes[loss.node].via == ["p"])
      .map(loss => loss.call_number)
    == [1]
}

// A second stack has `B` and `y` in place of `A` and `x`.
test "README's limits on the copies each leave a loss that's reported" {
  (stack, split, fold) = each(
    ("start@libc main A qsort@libc cmp x", "", "libc"),
    ("?gl main A ?gl cmp x", "[unknown in gl]", ""),
    ("main Run A Post => Worker Run Job x", each("", "Run,Job,Worker,Post"), ""),
    ("A p f g x", "f", ""),
  )
  lines: List<Text> = ["{stack} 100", "{stack.replace("A ", "B ").replace(" x", " y")} 100"]
  graph = convert(recording_of(lines), Settings {
    max_nodes: 99,
    min_percent: 0.1,
    split: split.split(',').map(name => "{name}"),
    fold: [fold],
  })

  expect graph.nodes.all(node => node.via is none or node.split is not none)
  expect graph.lost.any(loss => loss.misplaced == 50 and loss.via.last() == "A")
}
