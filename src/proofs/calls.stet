// Why a split function's copy has just its caller's calls in the graph.
part of graph

spec fn shows_variant(node: Node, variant: Variant, labels: [Text]) -> Bool {
  labels.get(variant.function) is some(label)
    and node.shown_name() == label
    and (node.split is not none) == variant.is_split
    and (node.via is none) == variant.via.is_empty()
    and if node.via is some(via) {
      via.size == variant.via.size
        and if variant.via[0] is some(id) { labels.get(id) == via[0] } else { via[0] == root_label }
    }
}

// True if some frame has this call.
spec fn is_made(tree: CallTree, keys: [Size], caller: Size?, callee: Size) -> Bool {
  any at in 0..tree.frames.size {
    keys.get(at) == callee
      and if tree.frames[at].parent is some(parent) {
        caller is not none and keys.get(parent) == caller
      } else {
        caller is none
      }
  }
}

proof fn call_goes_by_caller(
  layout: Layout,
  keys: [Size],
  labels: [Text],
  nodes: [Node],
  call: Call,
) {
  require are_nodes_of_frames(layout, keys), layout.places_calls_by_caller(keys)
  require labels.all_distinct(label => label), not labels.has(root_label)
  require nodes.size == layout.variants.size
  require every id, variant in layout.variants {
    shows_variant(nodes[id], variant, labels)
      and layout.folding.functions.get(variant.function) is some(function)
      and nodes[id].stands_for(function)
  }

  require is_made(layout.folding.tree, keys, call.caller, call.callee)
  claim goes_by_caller(nodes, call)
}
