// Gives separate nodes to the functions whose behavior depends most on their callers.
//
// Each context belongs to the copy of its function with the longest `via` that it matches. Since
// contexts are anchored at the outermost call, a sample is never in two copies of a function. The
// exception is a function that's split, whose nodes are settled beforehand.
import ./contexts { Context, direct_caller }
import ./copy_queue { CopyQueue }
import ./dependence { Goal, Via, search_callers }
import ./via_index { ViaIndex }

// One node of the graph. A function's original has an empty `via`.
pub data Variant { function: Size, via: Via, members: List<Size>, is_split: Bool = false }

// A function, and the callers that one of its copies is for.
pub data Chain { function: Size, via: Via }

// The nodes of a function that's split. Each `via` is one caller, or is empty for the remaining
// ones.
pub data Split { function: Size, vias: List<Via> } where not vias.is_empty()

// The nodes that split functions have beyond one each.
pub fn extra_nodes(splits: [Split]) -> Int { splits.sum(split => split.vias.size - 1) }

// True if one of the splits has a copy for this caller.
pub spec fn splits_for(splits: [Split], caller: Int) -> Bool {
  any split in splits {
    any via in split.vias { via is [some(id)] and id == caller }
  }
}

// True if the variants have all the nodes that the splits call for.
pub spec fn carry_out(variants: [Variant], splits: [Split]) -> Bool {
  every split in splits {
    every via in split.vias {
      any variant in variants {
        variant.is_split and variant.function == split.function and variant.via == via
      }
    }
  }
}

// Returns each function's original, followed by its copies. At most `room` of those are automatic,
// beginning with each of `first` that keeps any callers apart.
pub fn make_copies(
  contexts: [Context],
  function_count: Size,
  splits: [Split],
  room: Int,
  min_misplaced: Int,
  first: [Chain] = [],
) -> List<Variant> {
  require room >= first.size
  claim 0 <= result.size - function_count - extra_nodes(splits) <= room
  claim every function in 0..function_count {
    any variant in result { variant.function == function }
  }

  claim share_out(result, contexts) and follow_callers(result, contexts)
  claim are_marked(result, splits)
  claim if splits.all_distinct(split => split.function) { carry_out(result, splits) }

  var variants = required_variants(function_count, splits)
  add_members(edit variants, contexts, function_count)
  required_count = variants.size
  var index = ViaIndex.new(function_count)
  for chain in first {
    _ = separate(edit variants, edit index, contexts, chain.function, chain.via)
  }

  goal = Goal.copy_within(room - (variants.size - required_count), min_misplaced)
  var queue = CopyQueue.new()
  for at, variant in variants {
    if not variant.is_split {
      queue.set(at, search_callers(contexts, variant.members, goal).strongest)
    }
  }

  while queue.take_best() is some((at, via)) {
    invariant share_out(variants, contexts) and follow_callers(variants, contexts)

    room_left = room - (variants.size - required_count)
    var changed: List<Size> = [at]
    if via.size <= room_left {
      changed = separate_chain(edit variants, edit index, contexts, at, via)
    }

    next_goal = Goal.copy_within(room - (variants.size - required_count), min_misplaced)
    for each in changed {
      queue.set(each, search_callers(contexts, variants[each].members, next_goal).strongest)
    }
  }

  variants.sorted_by(variant => (variant.function, variant.via.map(caller => caller else -1)))
}

// Each context is a member of some variant, and only of those of its own function.
pub spec fn share_out(variants: [Variant], contexts: [Context]) -> Bool {
  (every variant in variants {
    every member in variant.members { contexts.get(member)?.function == variant.function }
  }) and every at in 0..contexts.size { is_member(variants, at) }
}

pub spec fn is_member(variants: [Variant], context: Int) -> Bool {
  any variant in variants {
    any member in variant.members { member == context }
  }
}

// A split function's variants say so, and no others do.
pub spec fn are_marked(variants: [Variant], splits: [Split]) -> Bool {
  every variant in variants {
    variant.is_split == any split in splits { split.function == variant.function }
  }
}

// A split function's copy has all the contexts with its caller, and no others.
pub spec fn follow_callers(variants: [Variant], contexts: [Context]) -> Bool {
  every variant in variants {
    every member in variant.members {
      if variant.is_split {
        is_node_for(variants, variant, direct_caller(contexts, member))
      }
    }
  }
}

// True if the variant is the copy for this caller, or has the remaining callers and there's none.
pub spec fn is_node_for(variants: [Variant], variant: Variant, caller: Size?) -> Bool {
  variant.via == [caller]
    or (variant.via.is_empty() and every rival in variants {
      not (rival.is_split and rival.function == variant.function and rival.via == [caller])
    })
}

// Each function has a variant at its own position, and a split one's others come after all those.
// They have no members yet.
fn required_variants(function_count: Size, splits: [Split]) -> List<Variant> {
  require every split in splits { split.function < function_count }
  claim result.size == function_count + extra_nodes(splits)
  claim every at in 0..function_count { result[at].function == at }
  claim every variant in result { variant.members.is_empty() }
  claim are_marked(result, splits)
  claim if splits.all_distinct(split => split.function) { carry_out(result, splits) }

  var variants =
    List.filled_by(function_count, function => Variant { function, via: [], members: [] })
  for at, split in splits {
    invariant variants.size == function_count + splits[..at].sum(each => each.vias.size - 1)
    invariant every i in 0..function_count { variants[i].function == i }
    invariant every i in function_count..variants.size { variants[i].is_split }
    invariant are_marked(variants, splits[..at])
    invariant if splits.all_distinct(each => each.function) { carry_out(variants, splits[..at]) }

    nodes =
      split.vias.map(via => Variant { function: split.function, via, members: [], is_split: true })
    variants[split.function] = nodes[0]
    variants.extend(nodes[1..])
  }

  variants
}

// Gives each context to its function's original, or if that's split, to the node for its caller.
fn add_members(edit variants: [Variant], contexts: [Context], function_count: Size) {
  proved require function_count <= variants.size
  proved require every at in 0..function_count { variants[at].function == at }
  proved require every variant in variants { variant.members.is_empty() }
  claim every at, variant in old variants { variants[at].is_like(variant) }
  claim share_out(variants, contexts) and follow_callers(variants, contexts)

  var positions = Map<(Size, Via), Size>()
  for at, variant in variants {
    invariant every key, position in positions {
      variants.get(position) is some(found) and (found.function, found.via) == key
    }

    invariant every i in 0..at {
      if variants[i].is_split { positions.has((variants[i].function, variants[i].via)) }
    }

    if variant.is_split { positions[(variant.function, variant.via)] = at }
  }

  is_split = variants[..function_count].map(variant => variant.is_split)
  for at, context in contexts {
    invariant follow_callers(variants, contexts)

    var position = context.function
    if is_split[context.function] {
      via: Via = [context.caller.map(caller => contexts[caller].function)]
      position = positions.get((context.function, via))
        else positions.get((context.function, []))
        else panic("a split function has a node for each of its calls")
    }

    variants[position].members.push(at)
  }
}

spec fn Variant.is_like(self, other: Variant) -> Bool {
  @function == other.function and @via == other.via and @is_split == other.is_split
}

// True if the only changes are to variants that aren't split, and copies of those.
spec fn keep_splits(variants: [Variant], earlier: [Variant]) -> Bool {
  every at, variant in variants {
    if earlier.get(at) is some(before) {
      variant.is_like(before) and (not variant.is_split or variant.members == before.members)
    } else {
      not variant.is_split
        and any source in earlier { source.function == variant.function and not source.is_split }
    }
  }
}

// A copy only helps if the graph can tell its callers from the others. So the functions between it
// and the far end of `via` are copied too. Returns the positions of the variants that changed.
fn separate_chain(
  edit variants: List<Variant>,
  edit index: ViaIndex,
  contexts: [Context],
  at: Size,
  via: Via,
) -> List<Size> {
  claim (old variants).size <= variants.size <= (old variants).size + via.size
  claim every i, variant in old variants { variants[i].function == variant.function }
  claim if share_out(old variants, contexts) { share_out(variants, contexts) }
  claim keep_splits(variants, old variants)

  var changed = List<Size>(), function = variants[at].function
  for step, caller in via {
    if separate(edit variants, edit index, contexts, function, via[step..]) is some(source) {
      changed.extend([source, variants.size - 1])
    }

    function = caller else break
  }

  changed
}

// Adds a copy of the function for the callers `via`, unless it's split or they're already apart
// from the others. Returns the position of the variant that it was taken from.
fn separate(
  edit variants: List<Variant>,
  edit index: ViaIndex,
  contexts: [Context],
  function: Size,
  via: [Size?],
) -> Size? {
  claim (old variants).size <= variants.size <= (old variants).size + 1
  claim every i, variant in old variants { variants[i].function == variant.function }
  claim if share_out(old variants, contexts) { share_out(variants, contexts) }
  claim keep_splits(variants, old variants)

  // Callers that are apart stay so, and a shared caller may be in very many chains.
  if not index.mark_tried(function, via) { return none }

  source = index.longest_match(function, via)
  if variants[source].is_split { return none }

  var moved = List<Size>(), staying = List<Size>()
  for at, member in variants[source].members {
    invariant is_permutation(moved + staying, variants[source].members[..at])

    if is_called_via(contexts, member, via) { moved.push(member) } else { staying.push(member) }
  }

  if moved.is_empty() or staying.is_empty() { return none }
  index.add(function, via, variants.size)
  variants[source].members = staying
  variants.push(Variant { function: variants[source].function, via: copy via, members: moved })
  source
}

fn is_called_via(contexts: [Context], member: Size, via: [Size?]) -> Bool {
  var reached = member
  for function in via {
    reached = contexts[reached].caller else return function is none
    if function != contexts[reached].function { return false }
  }

  true
}
