// Small examples of the whole conversion. Generated ones are in any_recording.tests.
import ./recording { Invalid }
import ./rules { expect_rules_hold }
import ./sketch { recording_of }

fn names(lines: [Text], settings: Settings) -> List<Text> {
  convert(recording_of(lines), settings).nodes.map(node => node.name)
}

const split_f = Settings { max_nodes: 99, min_percent: 10, split: ["f"] }

fn vias(lines: [Text], name: Str) -> List<Text> {
  nodes = convert(recording_of(lines), split_f).nodes.filter(node => node.name == name)
  nodes.map(node => (node.via else []).join(" "))
}

// The pool's four copies need room for five, and `h` is worth a copy too, if it isn't folded.
fn pool_beside(costlier_than_h: Int) -> List<Text> {
  var lines: List<Text> = ["a run 1000", "b run z 1000", "a h 4", "b h m39 3"]
  for job in 0..3 { lines.extend(["a run g{job} x 100", "b run g{job} y 100"]) }
  for minor in 0..40 {
    lines.push("m{minor} {if minor < costlier_than_h { 9 } else { 1 }}")
  }

  lines
}

// The limits

test "the smallest share is a percentage of all the samples" {
  lines: List<Text> = ["a 997", "b 1", "c 1", "d 1"]
  expect names(lines, Settings { max_nodes: 9, min_percent: 0.1 }) == ["a", "b", "c", "d"]
  expect names(lines, Settings { max_nodes: 9, min_percent: 0.101 }) == ["a", "[other]"]
}

test "a limit that would hide unknown addresses is refused" {
  expect names(["?gl ?net 1"], Settings { max_nodes: 2, min_percent: 0 }).size == 2
  expect names(["?gl ?net main 1"], Settings { max_nodes: 2, min_percent: 0 }) fails Invalid {
    reason: "its unknown addresses can't stay visible in under 3 nodes",
  }
}

test "a recording with no samples has an empty graph" {
  expect names([], Settings { max_nodes: 1, min_percent: 100 }).is_empty()
}

test "the largest limits work" {
  settings = Settings { max_nodes: Int.max_value(), min_percent: 0, max_copies: Int.max_value() }
  expect names(["a f 2", "b f a 1"], settings).count(name => name == "f") == 2
}

test "the largest node limit works when functions may have all of it" {
  settings = Settings { max_nodes: Int.max_value(), min_percent: 0, max_copies: 0 }
  expect names(["a f 2", "b f a 1"], settings) == ["f", "a", "b"]
}

// Sharing the nodes between functions and copies

test "a copy can take a minor function's place, unless copies are turned off" {
  lines: List<Text> = ["a f 60", "b f y 40", "c 3", "d 2", "e 1"]
  expect names(lines, Settings { max_nodes: 7, min_percent: 0 })
    == ["f", "f", "a", "y", "b", "c", "[other]"]
  expect names(lines, Settings { max_nodes: 7, min_percent: 0, max_copies: 0 })
    == ["f", "a", "y", "b", "c", "d", "e"]
}

test "room that copies don't need goes back to functions" {
  lines: List<Text> = ["a 6", "b 5", "c 4", "d 3", "e 2", "f 1"]
  expect names(lines, Settings { max_nodes: 6, min_percent: 0 }) == ["a", "b", "c", "d", "e", "f"]
}

test "a copy that's needless once functions are unfolded gives its room to them" {
  lines: List<Text> = ["a b c 38", "d e f 44", "g h c 16", "i 48", "j h 36", "k 45"]
  expect names(lines, Settings { max_nodes: 11, min_percent: 0 }).sorted().join("") == "abcdefghijk"
}

test "a function that gets one of the fifth's spare nodes gets its copy too, if both fit" {
  lines = pool_beside(costlier_than_h: 23)
  graph = convert(recording_of(lines), Settings { max_nodes: 40, min_percent: 0 })
  expect graph.nodes.size == 40
  expect graph.nodes.filter(node => node.via is not none).map(node => node.name)
    == ["run", "g0", "g1", "g2", "h"]
}

test "a function whose copy doesn't fit gets the spare node, and takes none from other copies" {
  lines = pool_beside(costlier_than_h: 15)
  graph = convert(recording_of(lines), Settings { max_nodes: 30, min_percent: 0 })
  expect graph.nodes.size == 30 and graph.nodes.any(node => node.name == "h")
  expect graph.nodes.filter(node => node.via is not none).map(node => node.name)
    == ["run", "g0", "g1", "g2"]
}

// What a copy holds

test "a copy has its own counts and calls, and shares no sample with its original" {
  graph = convert(recording_of(["a f g f x 6", "b f g f y 3", "b f 1"]), Settings {
    max_nodes: 99,
    min_percent: 0,
    max_copies: 1,
  })

  [original, copied] = graph.nodes.filter(node => node.name == "f") else panic("f has one copy")
  expect original.via is none and original.own == 0 and original.inclusive == 6
  expect copied.via == ["b"] and copied.own == 1 and copied.inclusive == 4
  expect graph.calls
      .filter(call => call.caller == copied.id)
      .map(call => graph.nodes[call.callee].name)
    == ["g", "y"]
}

test "an automatic copy follows the call of a split function that called it" {
  expect vias(["f a f g x 6", "f b f g y 4"], "g") == ["", "f b"]
  expect vias(["a f h f g x 6", "b f h f g y 4"], "g") == [""]
}

test "an automatic copy follows the outermost call of a caller that isn't split" {
  (split, callee) = each(("absent", "x"), ("f", "y"))
  recording = recording_of(["b f c f g x 100", "c f b f g y 100"])
  graph = convert(recording, Settings { max_nodes: 99, min_percent: 0, split: [split] })
  copied = graph.nodes.find_where(node => node.name == "g" and node.via == ["f", "b"])
  expect copied is not none
  calls = graph.calls.filter(call => call.caller == copied)
  expect calls.map(call => graph.nodes[call.callee].name) == [callee]
}

// A second stack has `B` and `y` in place of `A` and `x`.
test "README's limits on the copies each leave a loss that's reported" {
  (stack, split, fold) = each(
    ("start@libc main A qsort@libc cmp x", "", "libc"),
    ("?gl main A ?gl cmp x", "[unknown in gl]", ""),
    ("main Run A Post => Worker Run Job x", each("", "Run,Job,Worker,Post"), ""),
    ("A p f g x", "f", ""),
  )
  lines: List<Text> = ["{stack} 100", "{stack.replace("A ", "B ").replace(" x", " y")} 100"]
  graph = convert(recording_of(lines), Settings {
    max_nodes: 99,
    min_percent: 0.1,
    split: split.split(',').map(name => "{name}"),
    fold: [fold],
  })

  expect graph.nodes.all(node => node.via is none or node.split is not none)
  expect graph.lost.any(loss => loss.misplaced == 50 and loss.via.last() == "A")
}

// Keeping and splitting

test "a function that's named is kept ahead of costlier ones" {
  lines: List<Text> = ["a 990", "b 7", "c 2", "d 1"]
  expect names(lines, Settings { max_nodes: 9, min_percent: 1, keep: ["d"] })
    == ["a", "d", "[other]"]
  expect names(lines, Settings { max_nodes: 2, min_percent: 0, keep: ["d"] }) == ["d", "[other]"]
}

test "the minimum has one more node only if a function is left" {
  settings = Settings { max_nodes: 2, min_percent: 0, keep: ["a", "b"] }
  expect names(["a b 1"], settings) == ["b", "a"]
  expect names(["a b c 1"], settings) fails Invalid {
    reason: "what you named can't stay visible in under 3 nodes",
  }
}

test "a caller's share counts each sample once, and isn't added to other minor callers'" {
  expect vias(["a f 9", "b f 1"], "f") == ["a", "b"]
  expect vias(["a f 19", "a f b f b f b f 1"], "f") == ["", "a"]
  expect vias(["a f 17", "b f 1", "c f 1", "d f 1"], "f") == ["", "a"]
}

// Folding a module

test "a single minor function keeps its name if all of a folded module is kept" {
  lines: List<Text> = ["main draw@gl 99", "tiny 1"]
  settings = Settings { max_nodes: 9, min_percent: 5, fold: ["gl"] }
  expect names(lines, settings) == ["main", "[other]"]
  expect names(lines, Settings { ..settings, keep: ["draw"] }) == ["draw", "main", "tiny"]
}

test "a folded module's function is only kept for a split if it gets a copy" {
  settings = Settings { max_nodes: 9, min_percent: 10, split: ["f"], fold: ["gl"] }
  expect names(["main a@gl f 95", "main b@gl f 5"], settings) == ["f", "f", "main", "a", "[other]"]
}

test "the room that a folded module frees can go to a copy" {
  lines: List<Text> = ["a f 60", "f x 40", "p@gl q@gl 30"]
  settings = Settings { max_nodes: 5, min_percent: 0 }
  expect names(lines, settings) == ["f", "a", "x", "q", "p"]
  expect names(lines, Settings { ..settings, fold: ["gl"] }) == ["f", "f", "a", "x", "[other]"]
}

// Losses

// With recursion cut out, `f` has the same recorded callers on the first two stacks. But `p` and
// `q` are folded, which gives it different chains of callers in the graph.
test "a dependence that a copy keeps isn't reported for the recorded callers" {
  recording = recording_of(["k m q f x 40", "k p k m q f y 30", "k m f x 35", "a b c 99", "y 41"])
  settings = Settings { max_nodes: 11, min_percent: 0 }
  expect convert(recording, settings).nodes.filter_map(node => node.via).has(["[other]", "k"])
  expect_rules_hold(recording, settings)
}

test "a dependence behind recursion is found as far as 64 callers back" {
  depth = each(2, 63, 64)
  (first, second) = ("r a {"r ".repeat(depth)}f x 6", "r b {"r ".repeat(depth)}f y 4")
  recording = recording_of([first, second])
  settings = Settings { max_nodes: 99, min_percent: 0 }
  expect convert(recording, settings).lost.map(loss => (loss.via.size, loss.misplaced))
    == if depth < 64 { [(depth + 1, 3)] } else { [] }
  expect_rules_hold(recording, settings)
}

test "of a split node's calls that tie, the outer is reported, whichever is sampled first" {
  var lines: List<Text> = [
    "a p f x f 5", "b p f y f 5",
    "c f a p f x f 5", "c f b p f y f 5",
  ]
  if each(false, true) { lines.reverse() }
  graph = convert(recording_of(lines), split_f)
  expect graph.lost
      .filter(loss => graph.nodes[loss.node].via == ["p"])
      .map(loss => loss.call_number)
    == [1]
}
