// A slow, plain model of a graph, which works on whole stacks of labels. Given the graph's nodes,
// which plain_choices.tests checks, it works out every number in the graph.
import ./call_tree { Link }
import ./contexts { Anchor }
import ./fold { FoldedCode }
import ./function { Function }
import ./graph { Graph, Mixed, Node }
import ./losses { Loss, Unlisted }
import ./plain_stacks { Stack }
import ./recording { Address }
import ./settings { Settings }

pub const root = "[root]"
pub const other = Function { name: "[other]", module: none, kind: :other }

pub fn expect_matches_model(graph: Graph, recorded: [Stack], settings: Settings) {
  labels = plain_labels(functions_in(recorded))
  stacks = recorded.map(stack => place(graph, labels, stack))
  for node in graph.nodes {
    expect node.shown_name() == labels[function_of(node)]
    expect node.own == samples_where(stacks, stack => stack.nodes.last() == node.id)
    expect samples_where(stacks, stack => stack.nodes.has(node.id)) > 0
    expect node.split == if is_named(function_of(node), settings.split) { true } else { none }
    expect node.inclusive == samples_where(stacks, stack => {
      if node.split is none { return stack.nodes.has(node.id) }
      calls_of(stack, node.shown_name()).last() is some(call) and stack.nodes[call] == node.id
    })
  }

  expect graph.unjoined == recorded.filter(stack => stack.is_unjoined).sum(stack => stack.count)
  expect_calls(graph, stacks)
  expect_mixed(graph)
  expect_losses(graph, labels, recorded, stacks, settings)
  expect_uncompared(graph, stacks)
  expect_unknown_addresses(graph, recorded)
  expect_folded_code(graph, recorded)
}

pub fn is_named(function: Function, names: [Text]) -> Bool {
  function.kind is :function and names.any(name => {
    name == function.name
      or (function.module is some(module) and name == "{function.name} ({module})")
  })
}

pub fn functions_in(stacks: [Stack]) -> List<Function> {
  Set.of(stacks.flat_map(stack => stack.frames.map(frame => frame.function))).keys()
}

fn expect_calls(graph: Graph, stacks: [Placed]) {
  var samples = Map<(Int?, Int), Int>(), kinds = Map<(Int?, Int), Set<Link>>()
  for stack in stacks {
    pairs = List.filled_by(stack.nodes.size, at => (stack.nodes.get(at - 1), stack.nodes[at]))
    for pair in Set.of(pairs) { samples.get_or_insert(pair, 0) += stack.count }
    for at, pair in pairs { kinds.get_or_insert(pair, Set()).add(stack.links[at]) }
  }

  expect graph.calls.size == samples.size
  for call in graph.calls {
    expect samples.get((call.caller, call.callee)) == call.samples
    expect kinds[(call.caller, call.callee)].keys().sorted_by(link => link.name) == call.kinds
  }
}

fn expect_mixed(graph: Graph) {
  var expected = List<Mixed>()
  for caller in graph.nodes {
    calls = graph.calls.filter(call => call.caller == caller.id)
    for call in calls {
      callee = graph.nodes[call.callee]
      alike = calls.filter(each => function_of(graph.nodes[each.callee]) == function_of(callee))
      if alike.size < 2 { continue }
      samples = alike.sum(each => each.samples)
      expected.push_unique(Mixed { caller: caller.id, function: callee.shown_name(), samples })
    }
  }

  expect graph.mixed
    == expected.sorted_by(entry => (-entry.samples, entry.caller, copy entry.function.bytes))
}

// Every function is measured on the recorded stacks, and [other] as a whole on the folded ones.
fn expect_losses(
  graph: Graph,
  labels: Map<Function, Text>,
  recorded: [Stack],
  folded: [Placed],
  settings: Settings,
) {
  unfolded = List.filled_by(recorded.size, at => unfold(graph, labels, recorded[at], folded[at]))
  var findings = List<Finding>()
  for node in graph.nodes {
    is_other = node.kind is :other
    stacks = if is_other { folded } else { unfolded[..] }
    findings.push(expect_loss(graph, stacks, node, function: none))
    if not is_other { continue }
    for function in functions_in(recorded).filter(function => not is_kept(graph, function)) {
      findings.push(expect_loss(graph, unfolded, node, labels[function]))
    }
  }

  found = findings
    .filter(finding => finding.misplaced > 0)
    .sorted_by(finding => (-finding.misplaced, finding.node, finding.function else ""))
  worth_listing = found.filter(finding => {
    finding.function is not none
      and finding.misplaced * 100_000 >= graph.samples * settings.min_percent.units
  })

  left_out = found.filter(finding => {
    finding.function is not none and not worth_listing.first_items(settings.max_nodes).has(finding)
  })

  listed = found.filter(finding => not left_out.has(finding))
  expect graph.lost.map(loss => (loss.node, loss.function, loss.misplaced))
    == listed.map(finding => (finding.node, finding.function, finding.misplaced))
  expect graph.unlisted
    == Unlisted { losses: left_out.size, largest: left_out.first()?.misplaced else 0 }

  cut_short = findings.filter(finding => finding.is_cut_short).map(finding => finding.name)
  expect graph.cut_short == Set.of(cut_short).keys().sorted()
}

// What a search should find of one function in one node.
data Finding { node: Size, function: Text?, name: Text, misplaced: Int, is_cut_short: Bool }

fn expect_loss(graph: Graph, stacks: [Placed], node: Node, function: Text?) -> Finding {
  name = function else node.shown_name()
  var searches: List<List<Visit>> = [
    visits_of(stacks, node.id, name, :outermost),
    visits_of(stacks, node.id, name, :innermost),
  ]
  for number in 1..=(stacks.map(stack => calls_of(stack, name).size).max() else 0) {
    searches.push(visits_of(stacks, node.id, name, :numbered, number))
  }

  worst = searches.map(all => most_misplaced(all.map(visit => visit.in_reach())))
  most = worst.max() else 0
  is_cut_short = searches.any(all => left_together(all).any(set => most_within(set, all) > most))

  // The limit never hides a larger loss in silence, and calls that are alike can't hide one.
  expect is_cut_short or searches.all(all => most_misplaced(all) <= most)
  expect not is_cut_short or searches.any(all => left_together(all).any(set => not is_alike(set)))

  for loss in graph.lost.filter(loss => loss.node == node.id and loss.function == function) {
    expect (loss.call is :numbered) == (loss.call_number is not none)

    // Ties go to the first search.
    position = if loss.call is :outermost { 0 } else { 1 + (loss.call_number else 0) }
    expect worst.find(most) == position

    all = visits_of(stacks, node.id, name, loss.call, loss.call_number)
      .map(visit => visit.in_reach())

    // Chains that were cut may differ in just the callers that are gone.
    length = loss.via.size + (loss.skipped else 0)
    parts = all.group_by(visit => copy visit.callers.first_items(length))
    expect parts.any((via, part) => {
      shortened(via) == (loss.via, loss.skipped) and has_numbers_of(loss, part, all)
    })

    expect loss.actual > loss.implied
  }

  Finding { node: node.id, function, name, misplaced: most, is_cut_short }
}

fn shortened(via: List<Text>) -> (List<Text>, Size?) {
  if via.size <= 64 {
    (via, none)
  } else {
    (via.first_items(32) + via.last_items(32), via.size - 64)
  }
}

fn has_numbers_of(loss: Loss, part: [Visit], all: [Visit]) -> Bool {
  loss.samples == total(part)
    and loss.misplaced == misplaced(part, all)
    and loss.actual == total_in(part, loss.callee)
    and loss.implied == total(part) * total_in(all, loss.callee) / total(all)
}

fn expect_uncompared(graph: Graph, stacks: [Placed]) {
  var expected = List<Text>()
  for node in graph.nodes.filter(node => node.split is not none) {
    var numbers = List<Int>(), outer_numbers = List<Int>()
    for stack in stacks {
      calls = calls_of(stack, node.shown_name())
      for at, call in calls {
        if stack.nodes[call] != node.id { continue }
        numbers.push(at + 1)
        if call != calls.last() { outer_numbers.push(at + 1) }
      }
    }

    if outer_numbers.any(outer => numbers.any(number => number != outer)) {
      expected.push_unique(node.shown_name())
    }
  }

  expect graph.uncompared == expected.sorted()
}

fn expect_unknown_addresses(graph: Graph, stacks: [Stack]) {
  var modules = Map<Text?, Map<Address, Int>>()
  for stack in stacks {
    for at, frame in stack.frames {
      offset = frame.offset else continue
      edit samples = modules.get_or_insert(frame.function.module, Map()).get_or_insert(offset, 0)
      if at == stack.frames.size - 1 { samples += stack.count }
    }
  }

  expect graph.unknown.size == modules.size
  expect Map.of(graph.unknown, code => (code.module, code.addresses)) == modules
}

fn expect_folded_code(graph: Graph, stacks: [Stack]) {
  folded = functions_in(stacks).filter(function => not is_kept(graph, function))
  expected = folded.group_by(function => function.module).map((module, functions) => {
    running = stacks.filter(stack => functions.has(stack.frames[stack.frames.size - 1].function))
    FoldedCode { module, functions: functions.size, own: running.sum(stack => stack.count) }
  })

  expect graph.folded == expected.sorted_by(code => code.module else "")
}

fn is_kept(graph: Graph, function: Function) -> Bool {
  graph.nodes.any(node => function_of(node) == function)
}

pub fn function_of(node: Node) -> Function {
  Function { name: node.name, module: node.module, kind: node.kind }
}

pub fn plain_labels(recorded: [Function]) -> Map<Function, Text> {
  functions = recorded + [other]
  Map.of(functions, function => {
    is_shared = function.name == root or functions.count(each => each.name == function.name) > 1
    suffix: Text = if is_shared and function.module is some(module) { " ({module})" } else { "" }
    (function, function.name + suffix)
  })
}

data Placed { names: List<Text>, links: List<Link>, nodes: List<Int>, count: Int }

fn place(graph: Graph, labels: Map<Function, Text>, stack: Stack) -> Placed {
  frames = fold_stack(stack, graph.nodes.map(node => function_of(node)), labels)
  names = frames.map(((name, _)) => name)
  Placed {
    nodes: List.filled_by(names.size, at => node_for(graph, names, names[at], names.get(at - 1))),
    names,
    links: frames.map(((_, link)) => link),
    count: stack.count,
  }
}

pub fn fold_stack(
  stack: Stack,
  kept: [Function],
  labels: Map<Function, Text>,
) -> List<(Text, Link)> {
  var frames = List<(Text, Link)>()
  for frame in stack.frames {
    function = if kept.has(frame.function) { frame.function } else { other }
    is_in_run = function.kind is not :function and frames.last()?.0 == labels[function]
    if not is_in_run or frame.link is :launch { frames.push((labels[function], frame.link)) }
  }

  frames
}

// The stack as it was recorded, with the node that each frame went to.
fn unfold(graph: Graph, labels: Map<Function, Text>, stack: Stack, folded: Placed) -> Placed {
  var placed = Placed { names: [], links: [], nodes: [], count: stack.count }
  for frame in stack.frames {
    name = labels[frame.function]
    is_in_run = frame.function.kind is :unknown and placed.names.last() == name
    if is_in_run and frame.link is not :launch { continue }
    shown = labels[if is_kept(graph, frame.function) { frame.function } else { other }]
    placed.nodes.push(node_for(graph, folded.names, shown, placed.names.last()))
    placed.names.push(name)
    placed.links.push(frame.link)
  }

  placed
}

// `names` is the folded stack, and `caller` is just outside the call.
fn node_for(graph: Graph, names: [Text], name: Str, caller: Text?) -> Int {
  split = graph.nodes.filter(node => node.split is not none).map(node => "{node.shown_name()}")
  callers: List<Text> = if split.has(name) {
    [caller else root]
  } else {
    callers_of(names, name, split)
  }

  matching = graph.nodes.filter(node => {
    via = node.via else []
    node.shown_name() == name and callers.first_items(via.size) == via
  })

  matching.max_by(node => node.via?.size else 0)?.id else panic("{name} has no node")
}

// The caller of the function's outermost call, then the caller of that one's, and so on. For a
// copy, that ends at a call of a function in `split`, with that call's own caller.
pub fn callers_of(names: [Text], name: Str, split: [Text] = []) -> List<Text> {
  outermost = names.find_where(each => each == name) else panic("it's on the stack")
  if outermost == 0 { return [root] }
  var callers: List<Text> = [names[outermost - 1]]
  if split.has(names[outermost - 1]) { return callers + [names.get(outermost - 2) else root] }
  callers + callers_of(names, names[outermost - 1], split)
}

fn samples_where(stacks: [Placed], is_counted: fn(Placed) -> Bool) -> Int {
  stacks.filter(stack => is_counted(stack)).sum(stack => stack.count)
}

// `links` says how each frame up to the call was entered.
pub data Visit { callers: List<Text>, callee: Text?, count: Int, links: List<Link> = [] }

// Where the function is on the stack.
fn calls_of(stack: Placed, name: Str) -> List<Int> {
  List.filled_by(stack.names.size, at => at).filter(at => stack.names[at] == name)
}

fn visits_of(
  stacks: [Placed],
  node: Int,
  name: Str,
  anchor: Anchor,
  call_number: Int? = none,
) -> List<Visit> {
  stacks.filter_map(stack => {
    calls = calls_of(stack, name)
    call = try calls.get((call_number else calls.size) - 1)
    if stack.nodes[call] != node { return none }
    callers = match anchor {
      :outermost => callers_of(stack.names, name)
      :innermost | :numbered => stack.names[..call].reversed() + [root]
    }

    links = copy stack.links[..call + 1]
    Visit { callers, callee: stack.names.get(call + 1), count: stack.count, links }
  })
}

// The visit, with just the callers that a search follows.
fn Visit.in_reach(self) -> Visit {
  for at, name in @callers {
    if at + 1 >= 64 and @callers[..at].has(name) {
      return Visit { ..self, callers: copy @callers[..at + 1] }
    }
  }

  self
}

// The sets of visits that a search stops before it can tell apart.
fn left_together(all: [Visit]) -> List<List<Visit>> {
  stopped = all.filter(visit => visit.in_reach().callers.last() != root)
  stopped.group_by(visit => visit.in_reach().callers).values()
}

fn by_call(set: [Visit]) -> List<List<Visit>> {
  set.group_by(visit => (visit.callers, visit.links)).values()
}

fn is_alike(set: [Visit]) -> Bool { by_call(set).all(call => distance(call, set) == 0) }

// What the set's calls misplace one by one.
fn most_within(set: [Visit], all: [Visit]) -> Int {
  by_call(set).sum(call => distance(call, all)).ceil_div(2 * total(all))
}

pub fn total(visits: [Visit]) -> Int { visits.sum(visit => visit.count) }

fn total_in(visits: [Visit], callee: Text?) -> Int {
  total(visits.filter(visit => visit.callee == callee))
}

pub fn misplaced(part: [Visit], all: [Visit]) -> Int {
  distance(part, all).ceil_div(2 * total(all))
}

// How far what the part did is from what the average would have it do, times `total(all)`.
pub fn distance(part: [Visit], all: [Visit]) -> Int {
  Set.of(all.map(visit => visit.callee)).keys().sum(callee => {
    (total_in(part, callee) * total(all) - total(part) * total_in(all, callee)).abs()
  })
}

fn most_misplaced(all: [Visit]) -> Int {
  var most = 0
  for visit in all {
    for length in 1..=visit.callers.size {
      part = all.filter(each => each.callers.first_items(length) == visit.callers[..length])
      most = max(most, misplaced(part, all))
    }
  }

  most
}
