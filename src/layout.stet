// Decides which nodes a graph has, sharing its limit between functions and their copies.
part proofs/drafts

import ./call_tree { calling_function }
import ./contexts { Contexts }
import ./copies {
  Chain, Split, Variant, are_marked, carry_out, extra_nodes, follow_callers, is_member, is_node_for,
  make_copies, share_out, splits_for,
}
import ./dependence { Via }
import ./fold { Folding, fold, is_kept, is_required, least_room }
import ./function { Function, positions_in }
import ./meaning { Query, is_function_of }
import ./profile { Profile }
import ./recording { Invalid }
import ./request { Request }
import ./settings { Settings }

// There's a node for each variant, and never more than the limit that the layout was made for.
pub type Layout {
  pub readonly folding: Folding,
  pub readonly split: Set<Size>,  // positions in the folding's functions
  pub readonly contexts: Contexts,
  pub readonly variants: List<Variant>,
  splits: List<Split>,
  room_for_functions: Int,  // the most that the folding was allowed to keep
}
  claim @folding.functions.all_distinct(function => function)
  claim @contexts.are_for(@folding.tree)
    and @folding.tree.is_keyed_once_per_stack(@contexts.of_frame, @split)
  claim share_out(@variants, @contexts.all) and follow_callers(@variants, @contexts.all)
  claim @contexts.know_callers(@folding.tree, @split)
  claim every variant in @variants { variant.is_split == @split.has(variant.function) }
  claim have_every_node(@variants, @folding, @splits)

// The nodes that a graph has before its automatic copies. Most fields are as in a Layout.
type Draft {
  folding: Folding,
  split: Set<Size>,
  splits: List<Split>,
  contexts: Contexts,
  room_for_functions: Int,
  room_for_copies: Int,  // what the functions and the splits leave, up to --max-copies
  min_samples: Int,
}
  claim @folding.functions.all_distinct(function => function)
  claim @contexts.are_for(@folding.tree)
    and @folding.tree.is_keyed_once_per_stack(@contexts.of_frame, @split)
  claim @contexts.know_callers(@folding.tree, @split)
  claim every id: Size {
    @split.has(id) == any each in @splits { each.function == id }
  }

pub fn Layout.of(profile: Profile, settings: Settings) -> Layout {
  claim fails == (settings.max_nodes < Request.of(profile, settings).least_nodes(profile))
  claim if succeeds { result.variants.size <= settings.max_nodes }
  claim if succeeds { result.folding.tree.own.sum() == profile.tree.own.sum() }
  claim if succeeds {
    result.shows_required(profile, Request.of(profile, settings)) and result.keeps_counts(profile)
  }

  claim if succeeds {
    every function in result.folding.functions {
      if is_function_of(function, settings.fold) {
        settings.names(function) or result.has_copy_for(function)
      }
    }
  }

  request = Request.of(profile, settings)
  needed = request.least_nodes(profile)
  if settings.max_nodes < needed {
    what = if request.kept.is_empty() { "its unknown addresses" } else { "what you named" }
    fail Invalid { reason: "{what} can't stay visible in under {needed} nodes" }
  }

  // When not everything fits, automatic copies may take this many nodes away from functions.
  fifth = settings.copies_within((settings.max_nodes - needed) / 5)
  fitted = give_back_spare_nodes(profile, settings, request, fifth)
  if fitted.is_finished(settings) { return fitted }
  fill_last_nodes(profile, settings, request, fitted)
}

// Gives functions the part of the copies' fifth that isn't needed, for as long as all the copies
// that the fifth allows still fit. A function that comes out of [other] can make a copy needless or
// call for more, so this is a search, between a room that fits and the most that might.
fn give_back_spare_nodes(
  profile: Profile,
  settings: Settings,
  request: Request,
  fifth: Int,
) -> Layout {
  claim result.meets(profile, settings, request)

  var most_room = settings.max_nodes - extra_nodes(request.splits)
  var fitted = Draft.of(profile, settings, request, most_room - fifth).fill(first: [])
  var guess = room_beside(fitted.variants, fitted.folding, settings)
  while not fitted.is_finished(settings) and fitted.room_for_functions < most_room {
    invariant fitted.meets(profile, settings, request)

    spec untried = most_room - fitted.room_for_functions
    room = next_room(guess, fitted.room_for_functions, most_room)
    draft = Draft.of(profile, settings, request, room)
    variants = draft.variants_with(max(draft.room_for_copies, fifth), first: [])
    guess = room_beside(variants, draft.folding, settings)
    if variants.size <= settings.max_nodes {
      fitted = draft.finish(variants)
    } else {
      most_room = room - 1
    }

    // Each try leaves fewer rooms to try, so the search ends.
    prove most_room - fitted.room_for_functions < untried
  }

  fitted
}

// Each try is costly, so the search only halves its range if the guess is outside it.
fn next_room(guess: Int, fitted_room: Int, most_room: Int) -> Int {
  if fitted_room < guess <= most_room { guess } else { most_room - (most_room - fitted_room) / 2 }
}

// The search left nodes free, since the next function calls for more copies than fit. It still gets
// its node. The copies that were made stay, new ones share what's left, and any rest goes to
// further functions in the same way.
fn fill_last_nodes(
  profile: Profile,
  settings: Settings,
  request: Request,
  take fitted: Layout,
) -> Layout {
  proved require fitted.meets(profile, settings, request)
  claim result.meets(profile, settings, request)

  var layout = fitted, room = layout.room_for_functions + 1
  while not layout.is_finished(settings) {
    // Each try has more room than the last, and a draft never has more than the limit, so this
    // ends.
    invariant layout.is_finished(settings) or layout.room_for_functions < room

    draft = Draft.of(profile, settings, request, room)
    earlier = layout.automatic_copies_among(draft.folding.functions)
    layout = draft.fill(first: earlier)
    room = room_beside(layout.variants, layout.folding, settings)
  }

  layout
}

// True if there's no node left to give, or no function left that's worth one.
fn Layout.is_finished(self, settings: Settings) -> Bool {
  @variants.size == settings.max_nodes or @folding.functions.size < @room_for_functions
}

// The room that functions would have if the number of copies didn't change.
fn room_beside(variants: [Variant], folding: Folding, settings: Settings) -> Int {
  settings.max_nodes - (variants.size - folding.functions.size)
}

// Returns the automatic copies with the positions that their functions and callers have in
// `functions`. Those that need [other] are left out, if `functions` no longer has it.
fn Layout.automatic_copies_among(self, functions: [Function]) -> List<Chain> {
  positions = positions_in(functions)
  new_ids = @folding.functions.map(function => positions.get(function))
  @variants.filter_map(variant => {
    if variant.is_split or variant.via.is_empty() { return none }
    var via = Via()
    for caller in variant.via {
      via.push(if caller is some(id) { try new_ids[id] } else { none })
    }

    Chain { function: try new_ids[variant.function], via }
  })
}

fn Draft.of(
  profile: Profile,
  settings: Settings,
  request: Request,
  room_for_functions: Int,
) -> Draft {
  require least_room(profile, request.kept) <= room_for_functions
  require room_for_functions + extra_nodes(request.splits) <= settings.max_nodes
  claim result.room_for_functions == room_for_functions
  claim result.meets(profile, settings, request)

  min_samples = settings.min_samples(profile.tree.total())
  folding = fold(profile, request.kept, Set.of(settings.fold), room_for_functions, min_samples)
  function_count = folding.functions.size
  splits = request.splits_among(profile, folding.functions)
  split = Set.of(splits.map(each => each.function))
  contexts = Contexts.for_copies(folding.tree, function_count, split)
  room_for_copies =
    settings.copies_within(settings.max_nodes - function_count - extra_nodes(splits))
  Draft { folding, split, splits, contexts, room_for_functions, room_for_copies, min_samples }
}

// Makes the copies that the draft has room for, beginning with those in `first`.
fn Draft.fill(take self, first: [Chain]) -> Layout {
  variants = @variants_with(@room_for_copies, first)
  @finish(variants)
}

// With more room than the draft has, these may be too many for the limit.
fn Draft.variants_with(self, room_for_copies: Int, first: [Chain]) -> List<Variant> {
  claim @folding.functions.size + extra_nodes(@splits) <= result.size

  make_copies(@contexts.all, @folding.functions.size, @splits, room_for_copies, @min_samples, first)
}

fn Draft.finish(take self, take variants: List<Variant>) -> Layout {
  proved require share_out(variants, @contexts.all) and follow_callers(variants, @contexts.all)
  proved require are_marked(variants, @splits) and have_every_node(variants, @folding, @splits)

  Draft { folding, split, splits, contexts, room_for_functions, .. } = take self
  Layout { folding, split, contexts, variants, splits, room_for_functions }
}

pub fn Layout.function_of(self, node: Size) -> read Function {
  @folding.functions[@variants[node].function]
}

pub fn Layout.node_of_frame(self) -> List<Size> {
  claim result.size == @folding.tree.frames.size
  claim every at, frame in @folding.tree.frames {
    @variants.get(result[at])?.function == frame.function
  }

  // No sample is in two copies of a function, unless it's split.
  claim @folding.tree.is_keyed_once_per_stack(result, @split)

  // A split function's call goes to its own caller's copy, if there is one.
  claim @places_calls_by_caller(result)

  var node_of_context = List<Size>.filled(@contexts.all.size, 0)
  for node, variant in @variants {
    for at, member in variant.members {
      invariant every context in 0..@contexts.all.size {
        if is_member(@variants[..node], context) or variant.members[..at].has(context) {
          @variants.get(node_of_context[context]) is some(owner) and owner.members.has(context)
        }
      }

      node_of_context[member] = node
    }
  }

  @contexts.of_frame.map(context => node_of_context[context])
}

pub spec fn Layout.places_calls_by_caller(self, node_of_frame: [Size]) -> Bool {
  every at, node in node_of_frame {
    if @variants.get(node) is some(variant) and variant.is_split {
      is_node_for(@variants, variant, calling_function(@folding.tree.frames, at))
    }
  }
}

// True if a split function has a copy for this caller.
pub spec fn Layout.has_copy_for(self, caller: Function) -> Bool {
  any variant in @variants {
    variant.is_split and variant.via is [some(id)] and @folding.functions.get(id) == caller
  }
}

pub spec fn Layout.keeps_counts(self, profile: Profile) -> Bool {
  every query: Query {
    if is_kept(query.function, @folding.functions) {
      @folding.tree.samples_for(@folding.functions, query)
        == profile.tree.samples_for(profile.functions, query)
    }
  }
}

pub spec fn Layout.shows_required(self, profile: Profile, request: Request) -> Bool {
  every function in profile.functions {
    if is_required(function, request.kept) {
      any variant in @variants { @folding.functions.get(variant.function) == function }
    }
  }
}
