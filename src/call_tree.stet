// A recording's stacks, merged where they begin alike. Nothing here recurses, since a chain of
// tasks can make a stack as deep as the recording is long.
part proofs/depth_first, proofs/innermost, proofs/tallies

import ./function { Function }
import ./meaning { Query }

// How a function was entered: by a call, as code inlined into its caller, or as the start of a
// worker's stack that was joined to the code that launched its task.
pub type Link = call | inlined | launch

// One function at one place in the tree. `parent` is the position of its caller's frame.
pub data Frame { parent: Size?, function: Size, link: Link }

// Samples whose innermost frame is `frame`.
pub data Tally { frame: Size, count: Samples }

pub type Samples = Int where it >= 0

// The frames are in depth-first order, so those from `i` up to `ends[i]` are frame `i` and all that
// it leads to. `own[i]` counts the samples that stop at frame `i`.
pub type CallTree {
  pub readonly frames: List<Frame>,
  pub readonly ends: List<Size>,
  pub readonly own: List<Samples>,
  samples_before: List<Int>,
}
  claim @ends.size == @frames.size and @own.size == @frames.size
  claim are_running_totals(@samples_before, @own)
  claim parents_come_first(@frames)
  claim are_subtree_ends(@frames, @ends)

pub type Builder { pub readonly frames: List<Frame> = [], positions: Map<Frame, Size> = Map() }
  claim parents_come_first(@frames)
  claim every frame, position in @positions { @frames.get(position) == frame }

pub fn Builder.new() -> Builder { Builder {} }

// Returns the frame's position, adding it if it's new.
pub fn Builder.enter(edit self, frame: Frame) -> Size {
  require (frame.parent else -1) < @frames.size
  claim @has_entered(old self, frame, result)

  position = @positions.get_or_insert(frame, @frames.size)
  if position == @frames.size { @frames.push(frame) }
  position
}

// Like `enter`, for a "function" that stands for many. A run of such frames becomes one, as it
// would otherwise look like recursion.
pub fn Builder.enter_group(edit self, frame: Frame) -> Size {
  claim @has_entered(old self, frame, result)

  if frame.parent is some(parent)
      and @frames[parent].function == frame.function
      and frame.link is not :launch {
    return parent
  }

  @enter(frame)
}

pub fn Builder.finish(self, tallies: [Tally]) -> CallTree {
  claim result.own.sum() == tallies.sum(tally => tally.count)
  claim every functions: List<Function> {
    every query: Query {
      result.samples_for(functions, query) == tallied(@frames, functions, query, tallies)
    }
  }

  sizes = @subtree_sizes()
  places = @depth_first_places(sizes)
  var frames = copy @frames, ends = List<Size>.filled(@frames.size, 0)
  proof places_differ(@frames, places)
  for at, frame in @frames {
    // Each frame so far is in its place, and has the end of its subtree.
    invariant every done in 0..at { is_moved(@frames, frames, places, done) }
    invariant every done in 0..at { ends.get(places[done]) == end_of(@frames, done) }

    proof inside_parent(@frames, at)
    frames[places[at]] = Frame { ..frame, parent: frame.parent.map(parent => places[parent]) }
    ends[places[at]] = places[at] + sizes[at]
  }

  proof moved_is_depth_first(@frames, frames, places, ends)
  var own = List<Samples>.filled(@frames.size, 0)
  for at, tally in tallies {
    spec before = own
    own[places[tally.frame]] += tally.count
    prove every functions: List<Function> {
      every query: Query {
        counted(frames, own, functions, query)
          == tallied(@frames, functions, query, tallies[..at + 1])
      }
    } by {
      moving_keeps_stacks(@frames, frames, places, functions, query, tally.frame)
      one_count_changed(frames, before, own, functions, query, places[tally.frame])
    }
  }

  CallTree { frames, ends, samples_before: running_totals(own), own }
}

// Where each frame will be in the finished tree.
pub fn Builder.places(self) -> List<Size> { @depth_first_places(@subtree_sizes()) }

fn Builder.subtree_sizes(self) -> List<Size> {
  claim result.size == @frames.size
  claim every at, size in result { size == 1 + below(@frames, at, at + 1) }

  var sizes = List<Size>.filled(@frames.size, 1)
  for at, frame in reverse @frames {
    invariant every p in 0..@frames.size { sizes[p] == 1 + below(@frames, p, max(at, p + 1)) }

    if frame.parent is some(parent) { sizes[parent] += sizes[at] }
  }

  sizes
}

fn Builder.depth_first_places(self, sizes: [Size]) -> List<Size> {
  proved require sizes.size == @frames.size
  proved require every at, size in sizes { size == 1 + below(@frames, at, at + 1) }
  claim are_places(@frames, result)

  var places = List<Size>(), next_child = List<Size>(), next_root: Size = 0
  for at, frame in @frames {
    invariant places.size == at and next_child.size == at
    invariant every p in 0..at { next_child[p] == end_of(@frames, p) - below(@frames, p, at) }
    invariant next_root == end_of(@frames, -1) - below(@frames, -1, at)

    edit next = if frame.parent is some(parent) { next_child[parent] } else { next_root }
    place = replace(edit next, next + sizes[at])
    places.push(place)
    next_child.push(place + 1)
  }

  places
}

fn running_totals(counts: [Samples]) -> List<Int> {
  claim are_running_totals(result, counts)

  var totals: List<Int> = [0]
  for at, count in counts { totals.push(totals[at] + count) }
  totals
}

pub fn CallTree.total(self) -> Int {
  claim result == @own.sum()

  proof totals_are_sums(self, @frames.size)
  @samples_before[@frames.size]
}

// The function of the frame just outside this one, or none at the start of the stack.
pub fn CallTree.caller_of(self, frame: Frame) -> Size? {
  frame.parent.map(parent => @frames[parent].function)
}

// Counts the samples whose stack passes through this frame or stops at it.
pub fn CallTree.samples_through(self, frame: Size) -> Int {
  @samples_before[@ends[frame]] - @samples_before[frame]
}

// `keys` gives each frame a key, such as its function. For each key, this counts the samples whose
// innermost frame has it.
pub fn CallTree.own_by_key(self, keys: [Size], key_count: Size) -> List<Int> {
  claim result.size == key_count and result.sum() == @own.sum()
  claim every key in 0..key_count { result[key] == @samples_at(keys, key, @frames.size) }

  var counts = List.filled(key_count, 0)
  for at, own in @own { counts[keys[at]] += own }
  counts
}

// For each key, counts the samples that have it anywhere on their stack.
pub fn CallTree.inclusive_by_key(self, keys: [Size], key_count: Size) -> List<Int> {
  require keys.size == @frames.size
  claim result.size == key_count

  // Each sample counts once, however often the key is on its stack.
  claim every key in 0..key_count { result[key] == @samples_with(keys, key, @frames.size) }
  claim every count in result { count <= @own.sum() }

  var counts = List.filled(key_count, 0), counted_to = List<Size>.filled(key_count, 0)
  for at, key in keys {
    invariant every k in 0..key_count { counted_to[k] <= @frames.size }
    invariant every done in 0..at {
      keys[done] < key_count and @ends[done] <= max(at, counted_to[keys[done]])
    }

    // A key's count runs ahead of the loop only over frames that are below one with that key.
    invariant every k in 0..key_count {
      every frame in at..counted_to[k] { @has_on_stack(keys, k, frame) }
    }

    invariant every k in 0..key_count {
      counts[k] == @samples_with(keys, k, max(at, counted_to[k]))
    }

    from = max(at, counted_to[key])
    if from < @ends[at] {
      counts[key] += @samples_before[@ends[at]] - @samples_before[from]
      proof counts_whole_run(self, keys, key, from, @ends[at])
      counted_to[key] = @ends[at]
    }
  }

  counts
}

// Like `inclusive_by_key`, if frames with one key have one function. Of a function's keys, a sample
// counts only for that of the innermost call on its stack.
pub fn CallTree.innermost_by_key(
  self,
  keys: [Size],
  key_count: Size,
  function_count: Size,
) -> List<Int> {
  require keys.size == @frames.size
  claim result.size == key_count
  claim every function: Int {
    every key in 0..key_count {
      if @is_key_of(keys, key, function) {
        result[key] == @samples_within(keys, key, function, @frames.size, @frames.size)
      }
    }
  }

  prove every function: Int {
    every key in 0..key_count { @samples_within(keys, key, function, 0, @frames.size) == 0 }
  }

  var counts = List.filled(key_count, 0)
  for at, outer in @outer_calls(function_count) {
    invariant every function: Int {
      every key in 0..key_count {
        if @is_key_of(keys, key, function) {
          counts[key] == @samples_within(keys, key, function, at, @frames.size)
        }
      }
    }

    // A call takes its samples from the one that it's inside.
    samples = @samples_through(at)
    if outer is some(call) { counts[keys[call]] -= samples }
    counts[keys[at]] += samples
    prove every function: Int {
      every key in 0..key_count {
        if @is_key_of(keys, key, function) {
          counts[key] == @samples_within(keys, key, function, at + 1, @frames.size)
        }
      }
    } by {
      call_takes_samples(self, keys, key, function, at, @frames.size)
    }
  }

  counts
}

// For each frame, finds the nearest one that leads to it and has the same function.
pub fn CallTree.outer_calls(self, function_count: Size) -> List<Size?> {
  claim result.size == @frames.size
  claim every at, outer in result {
    (outer else -1) == @innermost_call(@frames[at].function, at, at)
  }

  var outer_calls = List<Size?>(), latest = List<Size?>.filled(function_count, none)
  for at, frame in @frames {
    // Each frame so far has the nearest call of its function that it's inside.
    invariant every i in 0..at {
      (outer_calls[i] else -1) == @innermost_call(@frames[i].function, i, i)
    }

    invariant every function, call in latest { @may_be_innermost(function, call, at) }

    // A call that has ended is only passed once, since later searches start from this frame.
    var outer = latest[frame.function]
    while outer is some(call) and @ends[call] <= at {
      invariant @may_be_innermost(frame.function, outer, at)

      outer = outer_calls[call]
    }

    outer_calls.push(outer)
    latest[frame.function] = at
  }

  outer_calls
}

// The samples at `position` count for the frame's function and its callers, and no others change.
pub spec fn Builder.has_entered(self, earlier: Builder, frame: Frame, position: Int) -> Bool {
  (@frames == earlier.frames or @frames == earlier.frames + [frame])
    and 0 <= position < @frames.size
    and every functions: List<Function> {
      every query: Query {
        frame_counts(@frames, functions, query, position)
            == (functions.get(frame.function) == query.function
              or caller_counts(earlier.frames, functions, query, frame.parent))
          and every at in 0..earlier.frames.size {
            frame_counts(@frames, functions, query, at)
              == frame_counts(earlier.frames, functions, query, at)
          }
      }
    }
}

// The samples that count for the query, if the frames refer to `functions`.
pub spec fn CallTree.samples_for(self, functions: [Function], query: Query) -> Int {
  counted(@frames, @own, functions, query)
}

pub spec fn counted(frames: [Frame], own: [Int], functions: [Function], query: Query) -> Int {
  range_list(0, own.size)
    .sum(at => if frame_counts(frames, functions, query, at) { own[at] } else { 0 })
}

pub spec fn tallied(frames: [Frame], functions: [Function], query: Query, tallies: [Tally]) -> Int {
  tallies.sum(tally => if frame_counts(frames, functions, query, tally.frame) {
    tally.count
  } else {
    0
  })
}

// True if the samples that stop at this frame count for the query.
pub spec fn frame_counts(frames: [Frame], functions: [Function], query: Query, at: Int) -> Bool {
  decreases at
  claim if result { functions.has(query.function) }

  frame = frames.get(at) else return false
  functions.get(frame.function) == query.function
    or (query.is_inclusive
      and frame.parent is some(parent)
      and parent < at
      and frame_counts(frames, functions, query, parent))
}

// True if the samples in anything that this frame calls count for the query.
pub spec fn caller_counts(
  frames: [Frame],
  functions: [Function],
  query: Query,
  caller: Size?,
) -> Bool {
  query.is_inclusive and caller is some(at) and frame_counts(frames, functions, query, at)
}

// True if all of a function's frames on one stack have the same key, unless it's in `split`.
pub spec fn CallTree.is_keyed_once_per_stack(self, keys: [Size], split: Set<Size>) -> Bool {
  keys.size == @frames.size and every inner in 0..@frames.size {
    every outer in 0..inner {
      if inner < @ends[outer] and @frames[outer].function == @frames[inner].function {
        keys[outer] == keys[inner] or split.has(@frames[inner].function)
      }
    }
  }
}

pub spec fn calling_function(frames: [Frame], at: Int) -> Size? {
  parent = frames.get(at)?.parent else return none
  frames.get(parent)?.function
}

pub spec fn parents_come_first(frames: [Frame]) -> Bool {
  every at in 0..frames.size { follows_parent(frames, at) }
}

pub spec fn follows_parent(frames: [Frame], at: Int) -> Bool {
  (frames.get(at)?.parent else -1) < at
}

// True if `outer` is the frame `at`, or its parent, or its parent's parent, and so on.
pub spec fn leads_to(frames: [Frame], outer: Int, at: Int) -> Bool {
  decreases at
  claim if result { 0 <= outer <= at < frames.size }

  frame = frames.get(at) else return false
  outer == at or (frame.parent is some(parent) and parent < at and leads_to(frames, outer, parent))
}

pub spec fn are_subtree_ends(frames: [Frame], ends: [Size]) -> Bool {
  every outer in 0..frames.size { is_subtree_end(frames, ends, outer) }
}

pub spec fn is_subtree_end(frames: [Frame], ends: [Size], outer: Int) -> Bool {
  ends.get(outer) is some(end)
    and every at in 0..frames.size { (outer <= at < end) == leads_to(frames, outer, at) }
}

spec fn are_running_totals(totals: [Int], counts: [Int]) -> Bool {
  totals.size == counts.size + 1
    and totals[0] == 0
    and every at in 0..counts.size { totals[at + 1] == totals[at] + counts[at] }
}

// True if this frame, or one that leads to it, has the key.
pub spec fn CallTree.has_on_stack(self, keys: [Size], key: Int, frame: Int) -> Bool {
  any outer in 0..min(keys.size, @ends.size) {
    keys[outer] == key and outer <= frame < @ends[outer]
  }
}

// The samples that stop at one of the first `frame_count` frames, if that one has the key.
pub spec fn CallTree.samples_at(self, keys: [Size], key: Int, frame_count: Int) -> Int {
  if frame_count <= 0 or frame_count > @own.size { return 0 }
  last = frame_count - 1
  @samples_at(keys, key, last) + if keys.get(last) == key { @own[last] } else { 0 }
}

// The samples that stop at one of the first `frame_count` frames, and have the key on their stack.
pub spec fn CallTree.samples_with(self, keys: [Size], key: Int, frame_count: Int) -> Int {
  claim if 0 <= frame_count <= @own.size { result <= @own[..frame_count].sum() }

  if frame_count <= 0 or frame_count > @own.size { return 0 }
  last = frame_count - 1
  @samples_with(keys, key, last) + if @has_on_stack(keys, key, last) { @own[last] } else { 0 }
}

// True if only this function's frames have the key.
pub spec fn CallTree.is_key_of(self, keys: [Size], key: Int, function: Int) -> Bool {
  every at in 0..min(keys.size, @frames.size) {
    keys[at] != key or @frames[at].function == function
  }
}

// Of the first `call_count` frames, the function's innermost one on this frame's stack, or else -1.
pub spec fn CallTree.innermost_call(self, function: Int, frame: Int, call_count: Int) -> Int {
  decreases call_count
  claim result == -1 or (0 <= result < call_count and @is_call_around(function, result, frame))
  claim if call_count <= @frames.size {
    every later in result + 1..call_count { not @is_call_around(function, later, frame) }
  }

  if call_count <= 0 or call_count > @frames.size { return -1 }
  last = call_count - 1
  if @is_call_around(function, last, frame) { last } else { @innermost_call(function, frame, last) }
}

pub spec fn CallTree.is_call_around(self, function: Int, call: Int, frame: Int) -> Bool {
  0 <= call < @frames.size and @frames[call].function == function and call <= frame < @ends[call]
}

// The samples that stop at one of the first `frame_count` frames, if that call has the key.
pub spec fn CallTree.samples_within(
  self,
  keys: [Size],
  key: Int,
  function: Int,
  call_count: Int,
  frame_count: Int,
) -> Int {
  decreases frame_count
  claim if 0 <= frame_count <= @own.size { result <= @own[..frame_count].sum() }

  if frame_count <= 0 or frame_count > @own.size { return 0 }
  last = frame_count - 1
  @samples_within(keys, key, function, call_count, last)
    + if keys.get(@innermost_call(function, last, call_count)) == key { @own[last] } else { 0 }
}

proof fn counts_whole_run(tree: CallTree, keys: [Size], key: Int, from: Int, to: Int) {
  require 0 <= from <= to <= tree.frames.size
  require every frame in from..to { tree.has_on_stack(keys, key, frame) }
  decreases to - from
  claim tree.samples_with(keys, key, to) - tree.samples_with(keys, key, from)
    == tree.samples_before[to] - tree.samples_before[from]

  if from < to { counts_whole_run(tree, keys, key, from, to - 1) }
}

proof fn totals_are_sums(tree: CallTree, to: Int) {
  require 0 <= to <= tree.frames.size
  decreases to
  claim tree.samples_before[to] == tree.own[..to].sum()

  if to > 0 { totals_are_sums(tree, to - 1) }
}
