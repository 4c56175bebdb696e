import ./recording { Invalid }
import ./sketch { recording_of }

fn names(lines: [Str], limits: Limits) -> List<Text> {
  convert(recording_of(lines), limits).nodes.map(node => node.name)
}

test "the smallest share is a percentage of all the samples" {
  lines = ["a 997", "b 1", "c 1", "d 1"]
  expect names(lines, Limits { max_nodes: 9, min_percent: 0.1 }) == ["a", "b", "c", "d"]
  expect names(lines, Limits { max_nodes: 9, min_percent: 0.101 }) == ["a", "[other]"]
}

test "a limit that would hide unknown addresses is refused" {
  expect names(["?gl ?net 1"], Limits { max_nodes: 2, min_percent: 0 }).size == 2
  expect names(["?gl ?net main 1"], Limits { max_nodes: 2, min_percent: 0 }) fails Invalid {
    reason: "its unknown addresses can't stay visible in under 3 nodes",
  }
}

test "a recording with no samples has an empty graph" {
  expect names([], Limits { max_nodes: 1, min_percent: 100 }).is_empty()
}

test "a copy has its own counts and calls, and shares no sample with its original" {
  graph = convert(recording_of(["a f g f x 6", "b f g f y 3", "b f 1"]), Limits {
    max_nodes: 99,
    min_percent: 0,
    max_copies: 1,
  })

  [original, copied] = graph.nodes.filter(node => node.name == "f") else panic("f has one copy")
  expect original.via is none and original.own == 0 and original.inclusive == 6
  expect copied.via == ["b"] and copied.own == 1 and copied.inclusive == 4
  expect graph.calls
      .filter(call => call.caller == copied.id)
      .map(call => graph.nodes[call.callee].name)
    == ["g", "y"]
}

test "a copy can take a minor function's place, unless copies are turned off" {
  lines = ["a f 60", "b f y 40", "c 3", "d 2", "e 1"]
  expect names(lines, Limits { max_nodes: 7, min_percent: 0 })
    == ["f", "f", "a", "y", "b", "c", "[other]"]
  expect names(lines, Limits { max_nodes: 7, min_percent: 0, max_copies: 0 })
    == ["f", "a", "y", "b", "c", "d", "e"]
}

test "room that copies don't need goes back to functions" {
  lines = ["a 6", "b 5", "c 4", "d 3", "e 2", "f 1"]
  expect names(lines, Limits { max_nodes: 6, min_percent: 0 }) == ["a", "b", "c", "d", "e", "f"]
}

test "the largest limits work" {
  limits = Limits { max_nodes: Int.max_value(), min_percent: 0, max_copies: Int.max_value() }
  expect names(["a f 2", "b f a 1"], limits).count(name => name == "f") == 2
}
