// The graph that the viewer stores: functions, and the calls between them.
part proofs/calls, proofs/nodes

import json { Json }
import ./call_tree {
  CallTree, Frame, Link, calling_function, frame_counts, leads_to, own_is_within,
}
import ./copies { Variant }
import ./fold { FoldedCode, Folding, other }
import ./function { Function, Kind, UnknownAddress }
import ./labels { caller_labels, labels_of, root_label }
import ./layout { Layout }
import ./losses { Loss, Unlisted, losses_of }
import ./meaning { Query }
import ./profile { Profile }
import ./recording { Address }
import ./settings { Settings }

// `source` is the recording's path, and `sha256` is the hash of its file. Older graphs have
// neither.
pub data Graph {
  source: Text? = none,
  sha256: Text? = none,
  samples: Int,
  nodes: List<Node>,
  calls: List<Call>,
  mixed: List<Mixed> = [],
  lost: List<Loss>,
  unlisted: Unlisted = Unlisted {},
  cut_short: List<Text> = [],
  uncompared: List<Text> = [],
  unknown: List<UnknownCode>,
  folded: List<FoldedCode>,
  unjoined: Int,
}

// A node's `id` is its position in the graph's list. A copy has the labels of the callers that it's
// for in `via`, nearest first. A node's own label is its name, unless it has a `label`. `split`
// is true or none.
pub data Node {
  id: Size,
  name: Text,
  label: Text?,
  module: Text?,
  kind: Kind,
  via: List<Text>?,
  split: Bool?,
  own: Int,
  inclusive: Int,
}

// `samples` have this call on their stack. There's no caller for the outermost frames.
pub data Call { caller: Size?, callee: Size, samples: Int, kinds: List<Link> }

// A node that calls several nodes of the function with this label, and the sum of those calls'
// samples. A viewer can't tell which of them a stack through the caller went on to.
pub data Mixed { caller: Size, function: Text, samples: Int }

// Each address is an offset in the module, and has the samples that stopped there.
pub data UnknownCode { module: Text?, addresses: Map<Address, Int> }

pub Graph is Json
pub Node is Json { own as "self" }

pub fn Graph.of(profile: Profile, layout: Layout, settings: Settings) -> Graph {
  claim result.nodes.size == layout.variants.size
  claim result.nodes.sum(node => node.own) == layout.folding.tree.own.sum()
  claim result.lost.size <= layout.variants.size + settings.max_nodes
  claim every loss in result.lost { loss.via.size <= 64 }
  claim result.samples == layout.folding.tree.own.sum()
  claim every node in result.nodes { node.own <= node.inclusive <= result.samples }
  claim every id, variant in layout.variants {
    layout.folding.functions.get(variant.function) is some(function)
      and result.nodes[id].stands_for(function)
  }

  claim every query: Query {
    result.samples_for(query) == layout.folding.tree.samples_for(layout.folding.functions, query)
  }

  claim every node in result.nodes {
    any function in layout.folding.functions { node.stands_for(function) }
  }

  claim every call in result.calls { goes_by_caller(result.nodes, call) }
  claim lists_mixing(result.mixed, result.nodes, result.calls)
  claim every node in result.nodes {
    if layout.has_copy_for(node.function()) { result.has_copy_for(node) }
  }

  claim every unknown: UnknownAddress {
    listed_samples(result.unknown, unknown) == profile.unknown.get(unknown)
  }

  tree = layout.folding.tree
  node_of_frame = layout.node_of_frame()
  labels = labels_of(profile.functions + [other])
  kept_labels = layout.folding.functions.map(function => labels[function])
  losses = losses_of(profile, layout, node_of_frame, labels, settings)
  nodes = nodes_of(layout, node_of_frame, kept_labels)
  calls = calls_between(tree, node_of_frame)
  prove every call in calls { goes_by_caller(nodes, call) } by {
    call_goes_by_caller(layout, node_of_frame, kept_labels, nodes, call)
  }

  Graph {
    samples: tree.total(),
    nodes,
    calls,
    mixed: mixed_calls(nodes, calls),
    lost: losses.lost,
    unlisted: losses.unlisted,
    cut_short: losses.cut_short,
    uncompared: losses.uncompared,
    unknown: by_module(profile.unknown),
    folded: layout.folding.folded,
    unjoined: profile.unjoined,
  }
}

pub fn Graph.file_text(self) -> Text {
  claim json.try_decode<Graph>(result) == self

  json.encode(self) + "\n"
}

// No recording reads as one, since its `samples` are a list and a graph's are a number.
pub fn read_graph(contents: [u8]) -> Graph? { json.try_decode<Graph>(try contents.utf8()) }

pub fn Node.shown_name(self) -> Str { @label else @name }

pub fn Node.function(self) -> Function { Function { name: @name, module: @module, kind: @kind } }

// The samples that are listed for an address under its module, or none if it isn't listed.
pub spec fn listed_samples(listed: [UnknownCode], unknown: UnknownAddress) -> Int? {
  at = listed.find_where(code => code.module == unknown.module) else return none
  listed[at].addresses.get(unknown.offset)
}

// True unless the callee is split, and is another caller's copy or isn't the one for this caller.
pub spec fn goes_by_caller(nodes: [Node], call: Call) -> Bool {
  callee = nodes.get(call.callee) else return false
  if callee.split is none { return true }
  if callee.via is not none { return is_copy_for(nodes, callee, call.caller) }
  every rival in nodes {
    not (rival.stands_for(callee.function()) and is_copy_for(nodes, rival, call.caller))
  }
}

spec fn is_copy_for(nodes: [Node], node: Node, caller: Size?) -> Bool {
  some([label]) = node.via else return false
  id = caller else return label == root_label
  nodes.get(id) is some(found) and label == found.shown_name()
}

// True if `mixed` has an entry wherever one node calls two that have the same label.
pub spec fn lists_mixing(mixed: [Mixed], nodes: [Node], calls: [Call]) -> Bool {
  every first in calls {
    every second in calls {
      if first.caller is some(caller)
          and second.caller == caller
          and first.callee != second.callee
          and nodes.get(first.callee) is some(one)
          and nodes.get(second.callee) is some(another)
          and one.shown_name() == another.shown_name() {
        any entry in mixed {
          entry.caller == caller and entry.function == one.shown_name()
        }
      }
    }
  }
}

pub spec fn Graph.shows(self, function: Function) -> Bool {
  function.kind is not :other and any node in @nodes { node.stands_for(function) }
}

// True if a split function has a copy for this caller.
pub spec fn Graph.has_copy_for(self, caller: Node) -> Bool {
  any node in @nodes {
    node.split is not none and node.via is some([label]) and label == caller.shown_name()
  }
}

// What all of a function's nodes add up to.
pub spec fn Graph.samples_for(self, query: Query) -> Int {
  @nodes.sum(node => node.samples_for(query))
}

pub spec fn Node.samples_for(self, query: Query) -> Int {
  if not @stands_for(query.function) { 0 } else if query.is_inclusive { @inclusive } else { @own }
}

pub spec fn Node.stands_for(self, function: Function) -> Bool {
  @name == function.name and @module == function.module and @kind == function.kind
}

fn nodes_of(layout: Layout, node_of_frame: [Size], labels: [Text]) -> List<Node> {
  proved require are_nodes_of_frames(layout, node_of_frame)
  claim result.size == layout.variants.size
  claim result.sum(node => node.own) == layout.folding.tree.own.sum()
  claim every id, node in result { shows_variant(node, layout.variants[id], labels) }
  claim every id, node in result { node.inclusive == inclusive_of(layout, node_of_frame, id) }

  claim every node in result { node.own <= node.inclusive <= layout.folding.tree.own.sum() }
  claim every id, variant in layout.variants {
    layout.folding.functions.get(variant.function) is some(function)
      and result[id].stands_for(function)
  }

  claim every query: Query {
    result.sum(node => node.samples_for(query))
      == layout.folding.tree.samples_for(layout.folding.functions, query)
  }

  Folding { tree, functions, .. } = layout.folding
  own = tree.own_by_key(node_of_frame, layout.variants.size)
  inclusive = tree.innermost_by_key(node_of_frame, layout.variants.size, functions.size)
  prove every id, variant in layout.variants { tree.is_key_of(node_of_frame, id, variant.function) }
  prove every id, variant in layout.variants { own[id] <= inclusive[id] } by {
    own_is_within(tree, node_of_frame, id, variant.function, node_of_frame.size)
  }

  var nodes = List<Node>()
  for id, variant in layout.variants {
    invariant nodes.size == id and nodes.sum(node => node.own) == own[..id].sum()

    function = functions[variant.function]
    label = labels[variant.function]
    nodes.push(Node {
      id,
      name: function.name,
      label: if label == function.name { none } else { label },
      module: function.module,
      kind: function.kind,
      via: if variant.via.is_empty() { none } else { caller_labels(labels, variant.via) },
      split: if variant.is_split { true } else { none },
      own: own[id],
      inclusive: inclusive[id],
    })
  }

  prove every query: Query {
    nodes.sum(node => node.samples_for(query))
      == layout.folding.tree.samples_for(layout.folding.functions, query)
  } by {
    nodes_add_up(layout, node_of_frame, nodes, query)
  }

  nodes
}

fn calls_between(tree: CallTree, node_of_frame: [Size]) -> List<Call> {
  claim every call in result { is_made(tree, node_of_frame, call.caller, call.callee) }

  var calls = List<Call>(), positions = Map<(Size?, Size), Size>(), call_of_frame = List<Size>()
  for at, frame in tree.frames {
    invariant every call in calls { is_made(tree, node_of_frame, call.caller, call.callee) }

    caller = frame.parent.map(parent => node_of_frame[parent])
    callee = node_of_frame[at]
    position = positions.get_or_insert((caller, callee), calls.size)
    if position == calls.size { calls.push(Call { caller, callee, samples: 0, kinds: [] }) }
    calls[position].kinds.push_unique(frame.link)
    call_of_frame.push(position)
  }

  samples = tree.inclusive_by_key(call_of_frame, calls.size)
  for at, edit call in calls {
    call.samples = samples[at]
    call.kinds.sort_by(link => link.name)
  }

  calls.sorted_by(call => (call.caller else -1, call.callee))
}

// No sample is in two of an entry's calls. A stack only has several nodes of a function if that's
// split, and then one caller's calls all go to the same one.
fn mixed_calls(nodes: [Node], calls: [Call]) -> List<Mixed> {
  claim lists_mixing(result, nodes, calls)

  var mixed = List<Mixed>()
  groups = calls.group_by(call => (call.caller, copy nodes[call.callee].shown_name()))

  for (caller, function), group in groups {
    invariant every key, done in groups {
      if not _rest.has(key) and key.0 is some(id) and done.size > 1 {
        any entry in mixed { entry.caller == id and entry.function == key.1 }
      }
    }

    if caller is some(id) and group.size > 1 {
      mixed.push(Mixed { caller: id, function, samples: group.sum(call => call.samples) })
    }
  }

  mixed.sorted_by(entry => (-entry.samples, entry.caller, entry.function))
}

fn by_module(unknown: Map<UnknownAddress, Int>) -> List<UnknownCode> {
  claim every address: UnknownAddress { listed_samples(result, address) == unknown.get(address) }

  var modules = Map<Text?, Map<Address, Int>>()
  addresses = unknown.keys().sorted_by(each => (each.module else "", u64(each.offset)))
  for at, address in addresses {
    invariant every each: UnknownAddress {
      modules.get(each.module)?.get(each.offset)
        == if addresses[..at].has(each) { unknown.get(each) } else { none }
    }

    modules.get_or_insert(address.module, Map()).put(address.offset, unknown[address])
  }

  modules.map((module, offsets) => UnknownCode { module, addresses: offsets })
}
