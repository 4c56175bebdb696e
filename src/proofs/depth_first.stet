// Why `Builder.finish` puts each frame's descendants right after it.
part of call_tree

spec fn parent_of(frames: [Frame], at: Int) -> Int {
  claim -1 <= result and (at < 0 or result < at)

  if 0 <= at < frames.size and frames[at].parent is some(parent) and parent < at {
    parent
  } else {
    -1
  }
}

// How many frames are in the subtrees of the parent's children, from the position `from` on. A
// parent of -1 stands for the roots.
spec fn below(frames: [Frame], parent: Int, from: Int) -> Int {
  decreases frames.size - from
  claim result >= 0

  if from < 0 or from >= frames.size { return 0 }
  own_subtree = if parent_of(frames, from) == parent {
    1 + below(frames, from, from + 1)
  } else {
    0
  }

  own_subtree + below(frames, parent, from + 1)
}

// Where a frame's subtree ends, and where it begins, in depth-first order.
spec fn end_of(frames: [Frame], at: Int) -> Int {
  decreases at + 1

  if at < 0 { return below(frames, -1, 0) }
  end_of(frames, parent_of(frames, at)) - below(frames, parent_of(frames, at), at + 1)
}

spec fn place_of(frames: [Frame], at: Int) -> Int {
  end_of(frames, at) - 1 - below(frames, at, at + 1)
}

proof fn fewer_below(frames: [Frame], parent: Int, from: Int, later: Int) {
  require 0 <= from <= later
  decreases later - from
  claim below(frames, parent, later) <= below(frames, parent, from)

  if from < later { fewer_below(frames, parent, from + 1, later) }
}

proof fn inside_parent(frames: [Frame], at: Int) {
  require 0 <= at < frames.size
  claim place_of(frames, parent_of(frames, at)) < place_of(frames, at)
  claim end_of(frames, at) <= end_of(frames, parent_of(frames, at))

  fewer_below(frames, parent_of(frames, at), parent_of(frames, at) + 1, at)
}

proof fn inside_caller(frames: [Frame], outer: Int, at: Int) {
  require leads_to(frames, outer, at), outer != at
  decreases at
  claim place_of(frames, outer) < place_of(frames, at)
    and end_of(frames, at) <= end_of(frames, outer)

  inside_parent(frames, at)
  if parent_of(frames, at) != outer { inside_caller(frames, outer, parent_of(frames, at)) }
}

proof fn apart(frames: [Frame], a: Int, b: Int) {
  require 0 <= a < frames.size, 0 <= b < frames.size
  require not leads_to(frames, a, b), not leads_to(frames, b, a)
  decreases a + b
  claim end_of(frames, a) <= place_of(frames, b) or end_of(frames, b) <= place_of(frames, a)

  inside_parent(frames, a)
  inside_parent(frames, b)
  if parent_of(frames, a) == parent_of(frames, b) {
    fewer_below(frames, parent_of(frames, a), min(a, b) + 1, max(a, b))
  } else if parent_of(frames, a) < parent_of(frames, b) {
    apart(frames, a, parent_of(frames, b))
  } else {
    apart(frames, parent_of(frames, a), b)
  }
}

proof fn subtree_is_run(frames: [Frame], outer: Int, at: Int) {
  require 0 <= outer < frames.size, 0 <= at < frames.size
  claim leads_to(frames, outer, at)
    == (place_of(frames, outer) <= place_of(frames, at) < end_of(frames, outer))
  claim outer == at or place_of(frames, outer) != place_of(frames, at)

  if outer == at { return }
  if leads_to(frames, outer, at) {
    inside_caller(frames, outer, at)
  } else if leads_to(frames, at, outer) {
    inside_caller(frames, at, outer)  // A caller comes before the run of what it calls.
  } else {
    apart(frames, outer, at)
  }
}

spec fn are_places(frames: [Frame], places: [Size]) -> Bool {
  places.size == frames.size and every at in 0..frames.size { places[at] == place_of(frames, at) }
}

proof fn places_differ(frames: [Frame], places: [Size]) {
  require are_places(frames, places)
  claim every j in 0..places.size {
    every i in 0..j { places[i] != places[j] }
  }

  prove every j in 0..places.size {
    every i in 0..j { places[i] != places[j] }
  } by {
    subtree_is_run(frames, i, j)
  }
}

// Each of `frames` is in `moved` at its place, and has the same function and caller there.
spec fn are_moved(frames: [Frame], moved: [Frame], places: [Size]) -> Bool {
  places.size == frames.size
    and moved.size == frames.size
    and every at in 0..frames.size { is_moved(frames, moved, places, at) }
}

spec fn is_moved(frames: [Frame], moved: [Frame], places: [Size], at: Int) -> Bool {
  frames.get(at) is some(frame)
    and places.get(at) is some(place)
    and moved.get(place) is some(twin)
    and twin.function == frame.function
    and if frame.parent is some(parent) {
      parent < at and twin.parent == places[parent] and places[parent] < place
    } else {
      twin.parent is none
    }
}

proof fn moving_keeps_callers(
  frames: [Frame],
  moved: [Frame],
  places: [Size],
  outer: Int,
  at: Int,
) {
  require are_places(frames, places), are_moved(frames, moved, places)
  require 0 <= outer < frames.size, 0 <= at < frames.size
  decreases at
  claim leads_to(moved, places[outer], places[at]) == leads_to(frames, outer, at)

  subtree_is_run(frames, outer, at)
  if frames[at].parent is some(parent) {
    moving_keeps_callers(frames, moved, places, outer, parent)
  }
}

proof fn places_fill_tree(frames: [Frame], places: [Size]) {
  require are_places(frames, places), every place in places { place < places.size }
  claim every place in 0..places.size {
    any at in 0..places.size { places[at] == place }
  }

  places_differ(frames, places)
  pigeonhole_in_range(places, place => place, 0, places.size)
}

proof fn moved_is_depth_first(frames: [Frame], moved: [Frame], places: [Size], ends: [Size]) {
  require are_places(frames, places), are_moved(frames, moved, places), ends.size == frames.size
  require every at in 0..frames.size { ends.get(places[at]) == end_of(frames, at) }
  claim parents_come_first(moved)
  claim are_subtree_ends(moved, ends)

  places_fill_tree(frames, places)
  prove every at in 0..places.size { is_subtree_end(moved, ends, places[at]) } by {
    moved_subtree_is_run(frames, moved, places, ends, at)
  }
}

proof fn moved_subtree_is_run(
  frames: [Frame],
  moved: [Frame],
  places: [Size],
  ends: [Size],
  outer: Int,
) {
  require are_places(frames, places), are_moved(frames, moved, places)
  require every place in 0..places.size {
    any at in 0..places.size { places[at] == place }
  }

  require 0 <= outer < frames.size, ends.get(places[outer]) == end_of(frames, outer)
  claim is_subtree_end(moved, ends, places[outer])

  prove every at in 0..places.size {
    leads_to(moved, places[outer], places[at])
      == (places[outer] <= places[at] < ends[places[outer]])
  } by {
    subtree_is_run(frames, outer, at)
    moving_keeps_callers(frames, moved, places, outer, at)
  }
}

// A run that has a frame has that frame's own run too.
proof fn runs_nest(tree: CallTree, at: Int) {
  require 0 <= at < tree.frames.size
  claim at < tree.ends[at] and leads_to(tree.frames, at, at)
  claim every outer in 0..at { leads_to(tree.frames, outer, at) == (at < tree.ends[outer]) }
  claim every middle in 0..at {
    every outer in 0..tree.frames.size {
      if leads_to(tree.frames, outer, middle) and at < tree.ends[middle] { at < tree.ends[outer] }
    }
  } by {
    leads_on(tree.frames, outer, middle, at)
  }
}

proof fn leads_on(frames: [Frame], outer: Int, middle: Int, at: Int) {
  require leads_to(frames, outer, middle), leads_to(frames, middle, at)
  decreases at
  claim leads_to(frames, outer, at)

  if middle != at { leads_on(frames, outer, middle, parent_of(frames, at)) }
}
