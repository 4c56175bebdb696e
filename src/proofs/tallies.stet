// Why a sample counts for the same functions wherever its frames are kept.
part of call_tree

proof fn moving_keeps_stacks(
  frames: [Frame],
  moved: [Frame],
  places: [Size],
  functions: [Function],
  query: Query,
  at: Int,
) {
  require are_moved(frames, moved, places), 0 <= at < frames.size
  decreases at
  claim frame_counts(moved, functions, query, places[at])
    == frame_counts(frames, functions, query, at)

  if frames[at].parent is some(parent) {
    moving_keeps_stacks(frames, moved, places, functions, query, parent)
  }
}

proof fn one_count_changed(
  frames: [Frame],
  before: [Int],
  own: [Int],
  functions: [Function],
  query: Query,
  at: Int,
) {
  require 0 <= at < own.size, before.size == own.size
  require every i in 0..own.size { i == at or own[i] == before[i] }
  claim counted(frames, own, functions, query) - counted(frames, before, functions, query)
    == if frame_counts(frames, functions, query, at) { own[at] - before[at] } else { 0 }

  sum_differs_at(
    range_list(0, own.size),
    at,
    i => if frame_counts(frames, functions, query, i) { own[i] } else { 0 },
    i => if frame_counts(frames, functions, query, i) { before[i] } else { 0 },
  )
}

// A function that wasn't sampled has no samples.
pub proof fn absent_has_none(tree: CallTree, functions: [Function], query: Query) {
  claim functions.has(query.function) or tree.samples_for(functions, query) == 0
}
