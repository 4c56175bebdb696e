// Checks one conversion against the plain models, and against the rules that must always hold.
import ./convert { convert }
import ./graph { Graph }
import ./model { expect_matches_model, function_of, functions_in, plain_labels, root }
import ./plain_choices {
  Choice, always_folded, choose, copies_fifth, direct_callers, fewest_nodes, inclusive,
  is_worth_a_node, never_folded, own, plain_choices, unmade_copies,
}
import ./plain_stacks { Stack, plain_stacks }
import ./recording { Recording }
import ./settings { Settings }

// Converts the recording, and checks its graph or its refusal.
pub fn expect_rules_hold(take recording: Recording, settings: Settings) {
  stacks = plain_stacks(recording)
  fewest = fewest_nodes(stacks, settings)
  if settings.max_nodes < fewest {
    expect refusal(recording, settings)?.ends_with(" under {fewest} nodes") == true
    return
  }

  graph = convert(recording, settings)
  expect graph.nodes.map(node => Choice { name: node.shown_name(), via: node.via else [] })
    == plain_choices(stacks, settings)
  expect_matches_model(graph, stacks, settings)

  expect graph.nodes.size <= settings.max_nodes
  expect automatic_copy_count(graph) <= (settings.max_copies else settings.max_nodes)
  expect graph.nodes.sum(node => node.own) == recording.samples.sum(sample => sample.count)
  expect_counts_add_up(graph, stacks, settings)
  expect_costliest_are_kept(graph, stacks, settings)
  expect_unknown_code_is_shown(graph, stacks)
  expect_no_copy_is_dropped(graph, stacks, settings)
  expect_copies_hold_their_calls(graph, stacks)

  recording.samples.reverse()
  expect convert(recording, settings).file_text() == graph.file_text()
}

fn refusal(recording: Recording, settings: Settings) -> Text? {
  _ = convert(recording, settings) catch invalid { return invalid.reason }
  none
}

fn automatic_copy_count(graph: Graph) -> Int {
  graph.nodes.count(node => node.via is not none and node.split is none)
}

fn expect_counts_add_up(graph: Graph, stacks: [Stack], settings: Settings) {
  expect graph.nodes.all(node => node.own <= node.inclusive)
  expect graph.folded.sum(code => code.own)
    == graph.nodes.filter(node => node.kind is :other).sum(node => node.own)

  // All of a function's copies together count each of its samples once.
  required = never_folded(stacks, settings)
  for function in functions_in(stacks) {
    nodes = graph.nodes.filter(node => function_of(node) == function)
    if nodes.is_empty() and not required.has(function) { continue }
    expect nodes.sum(node => node.inclusive) == inclusive(stacks, function)
    expect nodes.sum(node => node.own) == own(stacks, function)
  }
}

fn expect_costliest_are_kept(graph: Graph, stacks: [Stack], settings: Settings) {
  kept = graph.nodes.filter(node => node.kind is :function).map(node => function_of(node))
  away = always_folded(stacks, settings)
  expect not kept.any(function => away.has(function))

  // No other is folded while a cheaper one is kept unasked, or while it's worth a free node.
  required = never_folded(stacks, settings)
  for function in functions_in(stacks) {
    if function.kind is not :function or kept.has(function) or away.has(function) { continue }
    cost = inclusive(stacks, function)
    expect kept.all(each => required.has(each) or inclusive(stacks, each) >= cost)
    expect graph.nodes.size == settings.max_nodes or not is_worth_a_node(cost, stacks, settings)
  }
}

fn expect_unknown_code_is_shown(graph: Graph, stacks: [Stack]) {
  expect graph.unknown.size == functions_in(stacks).count(function => function.kind is :unknown)
  for code in graph.unknown {
    nodes = graph.nodes.filter(node => node.kind is :unknown and node.module == code.module)
    expect not nodes.is_empty() and code.addresses.values().sum() == nodes.sum(node => node.own)
  }
}

// A copy that's worth making and fits in the copies' fifth is made, unless it's only called for by
// the functions that took the last nodes. Then it's no use to fold those and make room for it.
fn expect_no_copy_is_dropped(graph: Graph, stacks: [Stack], settings: Settings) {
  room_left = copies_fifth(stacks, settings) - automatic_copy_count(graph)
  dropped = unmade_copies(stacks, settings, graph.nodes).filter(each => each.via.size <= room_left)
  if dropped.is_empty() { return }

  free = settings.max_nodes - graph.nodes.size
  expect dropped.all(each => each.via.size > free)

  function_count = Set.of(graph.nodes.map(node => function_of(node))).size
  for fewer in 1..=room_left - free {
    choices = choose(stacks, settings, function_count - fewer)
    if choices.size > settings.max_nodes { continue }
    expect not dropped.any(each => choices.has(each))
    return
  }
}

// This doesn't use the model's way of placing calls in nodes.
fn expect_copies_hold_their_calls(graph: Graph, stacks: [Stack]) {
  labels = plain_labels(functions_in(stacks))
  for node in graph.nodes.filter(node => node.split is not none) {
    some([caller]) = node.via else continue
    function = function_of(node)
    for call in graph.calls.filter(call => function_of(graph.nodes[call.callee]) == function) {
      label = if call.caller is some(id) { graph.nodes[id].shown_name() } else { root }
      expect (call.callee == node.id) == (label == caller)
    }

    held = stacks.filter(stack => direct_callers(stack, function, labels).last() == caller)
    expect node.inclusive == inclusive(held, function) and node.own == own(held, function)
  }
}
