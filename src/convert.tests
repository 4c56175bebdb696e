import ./sketch { recording_of }

fn names(lines: [Str], limits: Limits) -> List<Text> {
  convert(recording_of(lines), limits).nodes.map(node => node.name)
}

test "the smallest share is a percentage of all the samples" {
  lines = ["a 997", "b 1", "c 1", "d 1"]
  expect names(lines, Limits { max_nodes: 9, min_percent: 0.1 }) == ["a", "b", "c", "d"]
  expect names(lines, Limits { max_nodes: 9, min_percent: 0.101 }) == ["a", "[other]"]
}

test "a limit that would hide unknown addresses is refused" {
  expect names(["?gl ?net 1"], Limits { max_nodes: 2, min_percent: 0 }).size == 2
  expect names(["?gl ?net main 1"], Limits { max_nodes: 2, min_percent: 0 }) fails Invalid {
    reason: "its unknown addresses can't stay visible in under 3 nodes",
  }
}

test "a recording with no samples has an empty graph" {
  expect names([], Limits { max_nodes: 1, min_percent: 100 }).is_empty()
}
