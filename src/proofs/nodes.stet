// Why a function's nodes add up to its samples in the tree.
part of graph

spec fn stands_in(layout: Layout, node: Int, query: Query) -> Bool {
  layout.variants.get(node) is some(variant)
    and layout.folding.functions.get(variant.function) == query.function
}

spec fn are_nodes_of_frames(layout: Layout, keys: [Size]) -> Bool {
  keys.size == layout.folding.tree.frames.size and every at, frame in layout.folding.tree.frames {
    layout.variants.get(keys[at])?.function == frame.function
  }
}

// The samples in which the node has the innermost call of its function.
spec fn inclusive_of(layout: Layout, keys: [Size], node: Int) -> Int {
  variant = layout.variants.get(node) else return 0
  layout.folding.tree.samples_within(keys, node, variant.function, keys.size, keys.size)
}

// What the samples that stop at a frame add to a node's count, if the node is one of the
// function's.
spec fn share(layout: Layout, keys: [Size], query: Query, node: Int, frame: Int) -> Int {
  tree = layout.folding.tree
  is_counted = if query.is_inclusive {
    layout.variants.get(node) is some(variant)
      and keys.get(tree.innermost_call(variant.function, frame, keys.size)) == node
  } else {
    keys.get(frame) == node
  }

  if stands_in(layout, node, query) and is_counted { tree.own.get(frame) else 0 } else { 0 }
}

// The innermost frame, among this one and its callers, that makes its samples count for the query.
spec fn counting_frame(frames: [Frame], functions: [Function], query: Query, at: Int) -> Int? {
  decreases at
  claim (result is not none) == frame_counts(frames, functions, query, at)
  claim if result is some(found) {
    leads_to(frames, found, at)
      and (query.is_inclusive or found == at)
      and functions.get(frames[found].function) == query.function
  }

  frame = frames.get(at) else return none
  if functions.get(frame.function) == query.function { return at }
  if query.is_inclusive and frame.parent is some(parent) and parent < at {
    return counting_frame(frames, functions, query, parent)
  }

  none
}

proof fn callers_count_too(
  frames: [Frame],
  functions: [Function],
  query: Query,
  outer: Int,
  at: Int,
) {
  require query.is_inclusive, leads_to(frames, outer, at)
  require functions.get(frames[outer].function) == query.function
  decreases at
  claim counting_frame(frames, functions, query, at) is some(found) and found >= outer

  if outer != at and frames[at].parent is some(parent) {
    callers_count_too(frames, functions, query, outer, parent)
  }
}

// The samples that stop at a frame go to just one of the function's nodes, or to none.
proof fn only_node(layout: Layout, keys: [Size], query: Query, frame: Int, node: Int) {
  require are_nodes_of_frames(layout, keys), 0 <= frame < keys.size
  claim share(layout, keys, query, node, frame)
    == if counting_frame(layout.folding.tree.frames, layout.folding.functions, query, frame)
          is some(found)
        and keys[found] == node {
          layout.folding.tree.own[frame]
        } else {
          0
        }

  tree = layout.folding.tree
  if not query.is_inclusive or not stands_in(layout, node, query) { return }
  function = layout.variants[node].function
  call = tree.innermost_call(function, frame, keys.size)
  if call >= 0 {
    callers_count_too(tree.frames, layout.folding.functions, query, call, frame)
  }
}

proof fn shares_of_frame(layout: Layout, keys: [Size], query: Query, frame: Int) {
  require are_nodes_of_frames(layout, keys), 0 <= frame < keys.size
  claim range_list(0, layout.variants.size).sum(node => share(layout, keys, query, node, frame))
    == if frame_counts(layout.folding.tree.frames, layout.folding.functions, query, frame) {
      layout.folding.tree.own[frame]
    } else {
      0
    }

  found = counting_frame(layout.folding.tree.frames, layout.folding.functions, query, frame)
  prove every node in 0..layout.variants.size {
    share(layout, keys, query, node, frame)
      == if found is some(at) and keys[at] == node { layout.folding.tree.own[frame] } else { 0 }
  } by {
    only_node(layout, keys, query, frame, node)
  }

  if found is some(at) {
    sum_differs_at(
      range_list(0, layout.variants.size),
      keys[at],
      node => share(layout, keys, query, node, frame),
      _ => 0,
    )
  }
}

proof fn shares_of_node(layout: Layout, keys: [Size], query: Query, node: Int, count: Int) {
  require keys.size == layout.folding.tree.own.size, 0 <= count <= keys.size
  decreases count
  claim range_list(0, count).sum(frame => share(layout, keys, query, node, frame))
    == if not stands_in(layout, node, query) {
      0
    } else if query.is_inclusive {
      layout.folding.tree.samples_within(
        keys,
        node,
        layout.variants[node].function,
        keys.size,
        count,
      )
    } else {
      layout.folding.tree.samples_at(keys, node, count)
    }

  if count > 0 { shares_of_node(layout, keys, query, node, count - 1) }
}

proof fn nodes_add_up(layout: Layout, keys: [Size], nodes: [Node], query: Query) {
  require are_nodes_of_frames(layout, keys), nodes.size == layout.variants.size
  require every id, node in nodes {
    node.stands_for(query.function) == stands_in(layout, id, query)
      and node.own == layout.folding.tree.samples_at(keys, id, keys.size)
      and node.inclusive == inclusive_of(layout, keys, id)
  }

  claim nodes.sum(node => node.samples_for(query))
    == layout.folding.tree.samples_for(layout.folding.functions, query)

  tree = layout.folding.tree
  prove every id in 0..nodes.size {
    nodes[id].samples_for(query)
      == range_list(0, keys.size).sum(frame => share(layout, keys, query, id, frame))
  } by {
    shares_of_node(layout, keys, query, id, keys.size)
  }

  prove every frame in 0..keys.size {
    range_list(0, nodes.size).sum(id => share(layout, keys, query, id, frame))
      == if frame_counts(tree.frames, layout.folding.functions, query, frame) {
        tree.own[frame]
      } else {
        0
      }
  } by {
    shares_of_frame(layout, keys, query, frame)
  }

  sum_by_rows_or_columns(
    range_list(0, nodes.size),
    range_list(0, keys.size),
    (id, frame) => share(layout, keys, query, id, frame),
    id => nodes.get(id)?.samples_for(query) else 0,
    frame => if frame_counts(tree.frames, layout.folding.functions, query, frame) {
      tree.own.get(frame) else 0
    } else {
      0
    },
  )
}
