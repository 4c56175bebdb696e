// A slow, plain model of a graph, which works on whole stacks of names. It takes the graph's word
// for which nodes there are, and works out every number in it.
import ./contexts { Anchor }
import ./graph { Graph }

const root = "[root]"

// The outermost frame comes first. A launch is marked on the worker's first frame.
pub data Stack { frames: List<Frame>, count: Int }
pub data Frame { name: Text, is_launched: Bool }

pub fn expect_matches_model(graph: Graph, recorded: [Stack]) {
  stacks = recorded.map(stack => place(graph, stack))
  for node in graph.nodes {
    expect node.own == samples_where(stacks, stack => stack.nodes.last() == node.id)
    expect node.inclusive == samples_where(stacks, stack => stack.nodes.has(node.id))
    expect node.inclusive > 0

    reported = graph.lost.filter(loss => loss.node == node.id)
    expect reported.sum(loss => loss.misplaced) == max(
      most_misplaced(stacks, node.id, :outermost),
      most_misplaced(stacks, node.id, :innermost),
    )
    for loss in reported {
      all = visits_of(stacks, node.id, loss.call)
      part = all.filter(visit => visit.callers.first_items(loss.via.size) == loss.via)
      expect loss.samples == total(part) and loss.misplaced == misplaced(part, all)
      expect loss.actual == total_in(part, loss.callee)
      expect loss.implied == total(part) * total_in(all, loss.callee) / total(all)
    }
  }

  var calls = Map<(Int?, Int), Int>()
  for stack in stacks {
    pairs = List.filled_by(stack.nodes.size, at => (stack.nodes.get(at - 1), stack.nodes[at]))
    for pair in Set.of(pairs) { calls.get_or_insert(pair, 0) += stack.count }
  }

  expect graph.calls.size == calls.size
  for call in graph.calls { expect calls.get((call.caller, call.callee)) == call.samples }
}

data Placed { names: List<Text>, nodes: List<Int>, count: Int }

fn place(graph: Graph, stack: Stack) -> Placed {
  var names = List<Text>()
  for frame in stack.frames {
    name: Text = if graph.nodes.any(node => node.name == frame.name) {
      frame.name
    } else {
      "[other]"
    }

    is_group = name == "[other]" or name.starts_with("[unknown")
    if not (is_group and names.last() == name and not frame.is_launched) { names.push(name) }
  }

  Placed { nodes: names.map(name => node_for(graph, names, name)), names, count: stack.count }
}

fn node_for(graph: Graph, names: [Text], name: Str) -> Int {
  callers = callers_of(names, name)
  matching = graph.nodes.filter(node => {
    via = node.via else []
    node.name == name and callers.first_items(via.size) == via
  })

  matching.max_by(node => node.via?.size else 0)?.id else panic("{name} has no node")
}

// The caller of the function's outermost call, then the caller of that one's, and so on.
fn callers_of(names: [Text], name: Str) -> List<Text> {
  outermost = names.find_where(each => each == name) else panic("it's on the stack")
  if outermost == 0 { return [root] }
  var callers: List<Text> = [names[outermost - 1]]
  callers + callers_of(names, names[outermost - 1])
}

fn samples_where(stacks: [Placed], is_counted: fn(Placed) -> Bool) -> Int {
  stacks.filter(stack => is_counted(stack)).sum(stack => stack.count)
}

data Visit { callers: List<Text>, callee: Text?, count: Int }

fn visits_of(stacks: [Placed], node: Int, anchor: Anchor) -> List<Visit> {
  stacks.filter_map(stack => {
    innermost = try stack.nodes.find_last_where(each => each == node)
    callers = match anchor {
      :outermost => callers_of(stack.names, stack.names[innermost])
      :innermost => up_to_first_repeat(stack.names[..innermost].reversed())
    }

    Visit { callers, callee: stack.names.get(innermost + 1), count: stack.count }
  })
}

fn up_to_first_repeat(names: [Text]) -> List<Text> {
  var callers = List<Text>()
  for name in names {
    is_repeat = callers.has(name)
    callers.push(name)
    if is_repeat { return callers }
  }

  callers.push(root)
  callers
}

fn total(visits: [Visit]) -> Int { visits.sum(visit => visit.count) }

fn total_in(visits: [Visit], callee: Text?) -> Int {
  total(visits.filter(visit => visit.callee == callee))
}

// Half the distance between what the part did and what the average would have it do.
fn misplaced(part: [Visit], all: [Visit]) -> Int {
  distance = Set.of(all.map(visit => visit.callee)).keys().sum(callee => {
    (total_in(part, callee) * total(all) - total(part) * total_in(all, callee)).abs()
  })

  distance.ceil_div(2 * total(all))
}

fn most_misplaced(stacks: [Placed], node: Int, anchor: Anchor) -> Int {
  all = visits_of(stacks, node, anchor)
  var most = 0
  for visit in all {
    for length in 1..=visit.callers.size {
      part = all.filter(other => other.callers.first_items(length) == visit.callers[..length])
      most = max(most, misplaced(part, all))
    }
  }

  most
}
