// The graph that the viewer stores: functions, and the calls between them.
import json { Json }
import ./call_tree { CallTree, Link }
import ./fold { FoldedCode, Folding }
import ./profile { Kind, Profile, UnknownAddress }
import ./recording { Address }

pub data Graph {
  samples: Int,
  nodes: List<Node>,
  calls: List<Call>,
  unknown: List<UnknownCode>,
  folded: List<FoldedCode>,
  unjoined: Int,
}

// A node's `id` is its position in the graph's list.
pub data Node { id: Size, name: Text, module: Text?, kind: Kind, own: Int, inclusive: Int }

// `samples` have this call on their stack. There's no caller for the outermost frames.
pub data Call { caller: Size?, callee: Size, samples: Int, kinds: List<Link> }

// Each address is an offset in the module, and has the samples that stopped there.
pub data UnknownCode { module: Text?, addresses: Map<Address, Int> }

pub Graph is Json
pub Node is Json { own as "self" }

pub fn Graph.of(profile: Profile, folding: Folding) -> Graph {
  claim result.nodes.size == folding.functions.size
  claim result.nodes.sum(node => node.own) == folding.tree.own.sum()

  tree = folding.tree
  node_of_frame = tree.frames.map(frame => frame.function)
  own = tree.own_by_key(node_of_frame, folding.functions.size)
  inclusive = tree.inclusive_by_key(node_of_frame, folding.functions.size)
  var nodes = List<Node>()
  for id, function in folding.functions {
    nodes.push(Node {
      id,
      name: function.name,
      module: function.module,
      kind: function.kind,
      own: own[id],
      inclusive: inclusive[id],
    })
  }

  Graph {
    samples: tree.total(),
    nodes,
    calls: calls_between(tree, node_of_frame),
    unknown: by_module(profile.unknown),
    folded: folding.folded,
    unjoined: profile.unjoined,
  }
}

pub fn Graph.file_text(self) -> Text { json.encode(self) + "\n" }

fn calls_between(tree: CallTree, node_of_frame: [Size]) -> List<Call> {
  var calls = List<Call>(), positions = Map<(Size?, Size), Size>(), call_of_frame = List<Size>()
  for at, frame in tree.frames {
    caller = frame.parent.map(parent => node_of_frame[parent])
    callee = node_of_frame[at]
    position = positions.get_or_insert((caller, callee), calls.size)
    if position == calls.size { calls.push(Call { caller, callee, samples: 0, kinds: [] }) }
    calls[position].kinds.push_unique(frame.link)
    call_of_frame.push(position)
  }

  samples = tree.inclusive_by_key(call_of_frame, calls.size)
  for at, edit call in calls {
    call.samples = samples[at]
    call.kinds.sort_by(link => link.name)
  }

  calls.sorted_by(call => (call.caller else -1, call.callee))
}

fn by_module(unknown: Map<UnknownAddress, Int>) -> List<UnknownCode> {
  var modules = Map<Text?, Map<Address, Int>>()
  for address in unknown.keys().sorted_by(each => (each.module else "", u64(each.offset))) {
    modules.get_or_insert(address.module, Map()).put(address.offset, unknown[address])
  }

  modules.map((module, addresses) => UnknownCode { module, addresses })
}
