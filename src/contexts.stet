// Sorts a call tree's samples by each function's calling context, and by what it did there.
// Each sample is in at most one context of each function and call number.
import ./call_tree { CallTree, calling_function }
import ./recursion { Recursion }

// Which of a recursive function's calls gives a sample its context.
pub type Anchor =
  | outermost  // Recursion is cut out, so no function is twice in one chain of contexts.
  | innermost  // Each frame has a context of its own, so a chain of them is a stack.
  | numbered   // The same, but a sample is in the context of each call, and not just of the last.

// A function, as reached by one chain of callers. `caller` is the position of another context.
// If calls are numbered, the function's outermost call on a stack is 1.
pub data Context {
  function: Size,
  caller: Size?,
  call_number: Size? = none,
  samples: Int = 0,
  outcomes: List<Outcome> = [],
}

// Samples in which the function's innermost call, or its numbered one, was calling `callee`, or if
// that's none, was running its own code. A context's outcomes add up to its samples.
pub data Outcome { callee: Size?, samples: Int }

pub data Contexts { all: List<Context>, of_frame: List<Size> }

// The contexts that copies are chosen from, which are anchored at the outermost call.
//
// A function in `split` has just one context for each direct caller, inside recursion too. So what
// it calls can't be told apart by anything further back, and no copy's `via` goes there.
pub fn Contexts.for_copies(
  tree: CallTree,
  function_count: Size,
  split: Set<Size> = Set(),
) -> Contexts {
  claim result.are_for(tree) and result.know_callers(tree, split)
  claim tree.is_keyed_once_per_stack(result.of_frame, split)

  recursion = Recursion.of(tree, function_count)
  var all = List<Context>(), of_frame = List<Size>()
  var by_chain = Map<(Size, Size?), Size>()   // by function and caller's context
  var by_caller = Map<(Size, Size?), Size>()  // by split function and calling function
  for at, frame in tree.frames {
    invariant of_frame.size == at
    invariant every key, position in by_chain { all.get(position)?.function == key.0 }
    invariant every context in all { (context.caller else -1) < all.size }
    invariant every i in 0..at { all.get(of_frame[i])?.function == tree.frames[i].function }
    invariant every key, position in by_caller {
      all.get(position)?.function == key.0 and direct_caller(all, position) == key.1
    }

    invariant every i in 0..at {
      if split.has(tree.frames[i].function) {
        direct_caller(all, of_frame[i]) == calling_function(tree.frames, i)
      }
    }

    // A recursive call has the context of each call of its function that it's inside.
    invariant every inner in 0..at {
      every outer in 0..inner {
        if tree.is_call_around(tree.frames[inner].function, outer, inner) {
          of_frame[outer] == of_frame[inner] or split.has(tree.frames[inner].function)
        }
      }
    }

    caller = frame.parent.map(parent => of_frame[parent])
    position = if split.has(frame.function) {
      by_caller.get_or_insert((frame.function, tree.caller_of(frame)), all.size)
    } else if recursion.outer_calls[at] is some(outer) {
      of_frame[outer]
    } else {
      by_chain.get_or_insert((frame.function, caller), all.size)
    }

    if position == all.size { all.push(Context { function: frame.function, caller }) }
    of_frame.push(position)
  }

  add_outcomes(edit all, of_frame, tree, recursion, :outermost)
  Contexts { all, of_frame }
}

// The contexts that losses are measured in. Frames of different nodes don't share one.
pub fn Contexts.for_losses(
  tree: CallTree,
  recursion: Recursion,
  anchor: Anchor,
  node_of_frame: [Size],
) -> Contexts {
  claim result.are_for(tree)

  var contexts = match anchor {
    :outermost => one_per_chain_and_node(tree, recursion, node_of_frame)
    :innermost | :numbered => one_per_frame(tree)
  }

  add_outcomes(edit contexts.all, contexts.of_frame, tree, recursion, anchor)
  contexts
}

// A recursive call has its outer call's callers, and so the outermost call's, but its own node.
fn one_per_chain_and_node(tree: CallTree, recursion: Recursion, node_of_frame: [Size]) -> Contexts {
  claim result.are_for(tree)

  var all = List<Context>(), of_frame = List<Size>(), positions = Map<(Size, Size?, Size), Size>()
  for at, frame in tree.frames {
    invariant of_frame.size == at
    invariant every key, position in positions { all.get(position)?.function == key.0 }

    caller = if recursion.outer_calls[at] is some(outer) {
      all[of_frame[outer]].caller
    } else {
      frame.parent.map(parent => of_frame[parent])
    }

    position = positions.get_or_insert((frame.function, caller, node_of_frame[at]), all.size)
    if position == all.size { all.push(Context { function: frame.function, caller }) }
    of_frame.push(position)
  }

  Contexts { all, of_frame }
}

fn one_per_frame(tree: CallTree) -> Contexts {
  Contexts {
    all: tree.frames.map(frame => Context { function: frame.function, caller: frame.parent }),
    of_frame: List<Size>.filled_by(tree.frames.size, at => at),
  }
}

pub spec fn Contexts.are_for(self, tree: CallTree) -> Bool {
  @of_frame.size == tree.frames.size
    and every at, frame in tree.frames { @all.get(@of_frame[at])?.function == frame.function }
}

// A split function's context has the direct caller of each of its frames.
pub spec fn Contexts.know_callers(self, tree: CallTree, split: Set<Size>) -> Bool {
  every at, frame in tree.frames {
    if split.has(frame.function) {
      @of_frame.get(at) is some(context)
        and direct_caller(@all, context) == calling_function(tree.frames, at)
    }
  }
}

pub spec fn direct_caller(contexts: [Context], at: Int) -> Size? {
  caller = contexts.get(at)?.caller else return none
  contexts.get(caller)?.function
}

fn add_outcomes(
  edit contexts: [Context],
  of_frame: [Size],
  tree: CallTree,
  recursion: Recursion,
  anchor: Anchor,
) {
  claim every at, context in contexts {
    context.function == (old contexts)[at].function and context.caller == (old contexts)[at].caller
  }

  for at, frame in tree.frames {
    edit context = contexts[of_frame[at]]
    if anchor is :numbered { context.call_number = recursion.call_numbers[at] }
    context.add(none, tree.own[at])

    parent = frame.parent else continue
    samples = if anchor is :numbered { tree.samples_through(at) } else { recursion.leaving[at] }
    contexts[of_frame[parent]].add(frame.function, samples)
  }

  for edit context in contexts { merge(edit context.outcomes) }
}

// Gives each function the number that `new_ids` has for it.
pub fn Contexts.renumber(edit self, new_ids: [Size]) {
  for edit context in @all {
    context.function = new_ids[context.function]
    for edit outcome in context.outcomes { outcome.callee = outcome.callee.map(id => new_ids[id]) }
  }
}

// What contexts have in common if their behavior is compared.
pub data Subject { node: Size, function: Size, call_number: Size? }

// Groups the contexts, apart from those that have no samples.
pub fn Contexts.by_subject(self, node_of_frame: [Size]) -> Map<Subject, List<Size>> {
  var members = Map<Subject, List<Size>>(), is_listed = List.filled(@all.size, false)
  for frame, at in @of_frame {
    Context { function, call_number, samples, .. } = @all[at]
    if not replace(edit is_listed[at], true) and samples > 0 {
      subject = Subject { node: node_of_frame[frame], function, call_number }
      members.get_or_insert(subject, []).push(at)
    }
  }

  members
}

fn Context.add(edit self, callee: Size?, samples: Int) {
  if samples == 0 { return }
  @samples += samples
  @outcomes.push(Outcome { callee, samples })
}

// Leaves one outcome for each callee.
fn merge(edit outcomes: List<Outcome>) {
  if outcomes.size <= 1 { return }
  outcomes.sort_by(outcome => outcome.callee else -1)
  outcomes = outcomes.chunks_by(outcome => outcome.callee).map(run => {
    Outcome { callee: run[0].callee, samples: run.sum(outcome => outcome.samples) }
  })
}
