// Why `CallTree.innermost_by_key` gives each sample to a function's innermost call.
part of call_tree

// All that a frame leads to has the same calls further out.
proof fn same_outer_call(tree: CallTree, function: Int, at: Int, frame: Int, call_count: Int) {
  require leads_to(tree.frames, at, frame), 0 <= call_count <= at
  decreases call_count
  claim tree.innermost_call(function, frame, call_count)
    == tree.innermost_call(function, at, call_count)

  if call_count == 0 { return }
  same_outer_call(tree, function, at, frame, call_count - 1)
  if leads_to(tree.frames, call_count - 1, at) { leads_on(tree.frames, call_count - 1, at, frame) }
}

// One more call moves the samples through it from the key of the call that it's inside to its own.
proof fn call_takes_samples(
  tree: CallTree,
  keys: [Size],
  key: Int,
  function: Int,
  at: Int,
  frame_count: Int,
) {
  require keys.size == tree.frames.size, 0 <= at < keys.size, 0 <= frame_count <= keys.size
  decreases frame_count

  spec is_own = tree.frames[at].function == function
  spec end = min(frame_count, tree.ends[at])
  spec moved = if is_own and at < end {
    tree.samples_before[end] - tree.samples_before[at]
  } else {
    0
  }

  claim tree.samples_within(keys, key, function, at + 1, frame_count)
    == tree.samples_within(keys, key, function, at, frame_count)
      + (if keys[at] == key { moved } else { 0 })
      - (if keys.get(tree.innermost_call(function, at, at)) == key { moved } else { 0 })

  if frame_count == 0 { return }
  last = frame_count - 1
  call_takes_samples(tree, keys, key, function, at, last)
  if at <= last < tree.ends[at] { same_outer_call(tree, function, at, last, at) }
}

// The frame that a sample stops at is the innermost call of its function.
pub proof fn own_is_within(
  tree: CallTree,
  keys: [Size],
  key: Int,
  function: Int,
  frame_count: Int,
) {
  require keys.size == tree.frames.size, tree.is_key_of(keys, key, function)
  require 0 <= frame_count <= keys.size
  decreases frame_count
  claim tree.samples_at(keys, key, frame_count)
    <= tree.samples_within(keys, key, function, keys.size, frame_count)

  if frame_count == 0 { return }
  last = frame_count - 1
  own_is_within(tree, keys, key, function, last)
  runs_nest(tree, last)
}

// True if the call is one of the function's before `at`, and its later ones have ended by then.
spec fn CallTree.may_be_innermost(self, function: Int, call: Size?, at: Int) -> Bool {
  (if call is some(found) { found < at and @frames.get(found)?.function == function })
    and every later in (call else -1) + 1..min(at, @frames.size) {
      @frames[later].function != function or @ends[later] <= at
    }
}
