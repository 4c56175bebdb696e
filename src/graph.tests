import random
import ./drawn { draw_recording }
import ./settings { CopyLimit, Settings }
import ./sketch { recording_of }

fn graph_of(lines: [Text], split: List<Text> = [], max_copies: CopyLimit? = none) -> Graph {
  profile = Profile.of(recording_of(lines))
  settings = Settings { max_nodes: 100, min_percent: 0, split, max_copies }
  Graph.of(profile, Layout.of(profile, settings), settings)
}

fn call_lines(graph: Graph) -> List<Text> {
  graph.calls.map(call => {
    caller = if call.caller is some(id) { graph.nodes[id].name } else { "" }
    "{caller}>{graph.nodes[call.callee].name} {call.samples} {call.kinds}"
  })
}

test "a call that recurs on a stack counts its sample once" {
  graph = graph_of(["even odd even odd 3", "even even even 2"])
  expect graph.nodes.map(node => (node.own, node.inclusive)) == [(2, 5), (3, 3)]
  expect call_lines(graph)
    == [">even 5 [call]", "even>even 2 [call]", "even>odd 3 [call]", "odd>even 3 [call]"]
}

test "a function that's both called and inlined has one call with both kinds" {
  expect call_lines(graph_of(["paint+blend 1", "paint blend 2"]))
    == [">paint 3 [call]", "paint>blend 3 [call, inlined]"]
}

test "the file's format" {
  expected = `
    {"samples":3,"nodes":[
    {"id":0,"name":"main","module":"app","kind":"function","self":1,"inclusive":3},
    {"id":1,"name":"[unknown in gl]","module":"gl","kind":"unknown","self":2,"inclusive":2}],"calls":[
    {"callee":0,"samples":3,"kinds":["call"]},
    {"caller":0,"callee":1,"samples":2,"kinds":["call"]}],
    "mixed":[],"lost":[],"unlisted":{"losses":0,"largest":0},"cut_short":[],"uncompared":[],
    "unknown":[{"module":"gl","addresses":{"0x8":2}}],"folded":[],"unjoined":0}
    `
  expect graph_of(["main 1", "main ?gl 2"]).file_text() == expected.replace("\n", "") + "\n"
}

test "only a split function's nodes say so" {
  expected = `
    {"samples":3,"nodes":[
    {"id":0,"name":"f","module":"app","kind":"function","via":["f"],"split":true,"self":2,"inclusive":2},
    {"id":1,"name":"f","module":"app","kind":"function","via":["main"],"split":true,"self":1,"inclusive":1},
    {"id":2,"name":"main","module":"app","kind":"function","self":0,"inclusive":3}],"calls":[
    {"callee":2,"samples":3,"kinds":["call"]},
    {"caller":0,"callee":0,"samples":2,"kinds":["call"]},
    {"caller":1,"callee":0,"samples":2,"kinds":["call"]},
    {"caller":2,"callee":1,"samples":3,"kinds":["call"]}],
    `
  expect graph_of(["main f 1", "main f f f f 2"], split: ["f"])
    .file_text()
    .starts_with(expected.replace("\n", ""))
}

test "mixed copies that tie go by the caller's id, and then by the label's bytes" {
  var lines = List<Text>()
  for function in ["f", "Z", "?gl"] {
    for caller in ["g", "h"] {
      lines.push("a {function} {caller} {function} x 5")
      lines.push("b {function} {caller} {function} y 4")
    }

    lines.extend(["a {function} x 5", "b {function} y 4"])
  }

  graph = graph_of(lines, max_copies: 3)
  expect graph.mixed.map(entry => "{entry.caller} {entry.function} {entry.samples}")
    == ["8 Z 9", "8 [unknown in gl] 9", "8 f 9", "9 Z 9", "9 [unknown in gl] 9", "9 f 9"]
  expect graph.file_text().contains(`"mixed":[{"caller":8,"function":"Z","samples":9},`)
}

test "the largest counts can be mixed" {
  graph = graph_of(["a f g f g f x 4611686018427387904", "b f g f y 4611686018427387903"])
  expect graph.mixed.map(entry => entry.samples).max() == Int.max_value()
}

test "a graph's file is taken for a graph, but no recording is, whole or in part" (seed: u64) {
  var rng = random.new(seed)
  recording = draw_recording(edit rng)
  profile = Profile.of(recording)
  settings = Settings { max_nodes: 9, min_percent: 0 }
  graph = Graph.of(profile, Layout.of(profile, settings), settings)
  expect read_graph(graph.file_text()) == graph

  text = json.encode_deep(recording)
  expect read_graph(text) is none and read_graph(text.bytes[..rng.below(text.size)]) is none
}

test "an older graph is still one, however long its losses' chains are" {
  via = json.encode(List.filled_by(100, at => "c{at}"))
  text = `
    {"samples":2,"nodes":[{"id":0,"name":"[other]","kind":"other","self":2,"inclusive":2}],
    "calls":[{"callee":0,"samples":2,"kinds":["call"]}],
    "lost":[{"node":0,"function":"f","call":"outermost","via":VIA,
    "samples":1,"misplaced":1,"actual":1,"implied":0}],
    "unknown":[],"folded":[{"module":"app","functions":104,"self":2}],"unjoined":0}
    `
  expect read_graph(text.replace("VIA", via)) is not none
}
