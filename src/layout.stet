// Decides which nodes a graph has, sharing its limit between functions and their copies.
import ./call_tree { calling_function }
import ./contexts { Contexts }
import ./copies {
  Chain, Variant, extra_nodes, follow_callers, is_member, is_node_for, make_copies, share_out,
  splits_for,
}
import ./dependence { Via }
import ./fold { Folding, fold, is_kept, is_required, least_room }
import ./function { Function, positions_in }
import ./meaning { Query, is_function_of }
import ./profile { Profile }
import ./recording { Invalid }
import ./request { Request }
import ./settings { Settings }

// There's a node for each variant.
pub type Layout {
  pub readonly folding: Folding,
  pub readonly split: Set<Size>,  // positions in the folding's functions
  pub readonly contexts: Contexts,
  pub readonly variants: List<Variant>,
}
  claim @folding.functions.all_distinct(function => function)
  claim @contexts.are_for(@folding.tree)
    and @folding.tree.is_keyed_once_per_stack(@contexts.of_frame, @split)
  claim share_out(@variants, @contexts.all) and follow_callers(@variants, @contexts.all)
  claim @contexts.know_callers(@folding.tree, @split)
  claim every variant in @variants { variant.is_split == @split.has(variant.function) }

// When not everything fits, copies may take one node in this many away from functions.
const nodes_per_reserved_copy = 5

pub fn Layout.of(profile: Profile, settings: Settings) -> Layout {
  claim fails == (settings.max_nodes < Request.of(profile, settings).least_nodes(profile))
  claim if succeeds { result.variants.size <= settings.max_nodes }
  claim if succeeds { result.folding.tree.own.sum() == profile.tree.own.sum() }
  claim if succeeds {
    result.shows_required(profile, Request.of(profile, settings)) and result.keeps_counts(profile)
  }

  claim if succeeds {
    every function in result.folding.functions {
      if is_function_of(function, settings.fold) {
        settings.names(function) or result.has_copy_for(function)
      }
    }
  }

  request = Request.of(profile, settings)
  needed = request.least_nodes(profile)
  if settings.max_nodes < needed {
    what = if request.kept.is_empty() { "its unknown addresses" } else { "what you named" }
    fail Invalid { reason: "{what} can't stay visible in under {needed} nodes" }
  }

  reserve = settings.copies_within((settings.max_nodes - needed) / nodes_per_reserved_copy)
  var most_room = settings.max_nodes - extra_nodes(request.splits)
  var room = most_room - reserve, fitted_room = room, fitted_copies = List<NamedCopy>()

  // If functions were crowded out for copies that weren't needed, give them that room back. One
  // that comes out of [other] can make a copy needless or call for more, so this is a search. Past
  // `most_room`, not all the copies fit, so those that did fit go first.
  loop {
    layout = if room <= most_room {
      lay_out(profile, settings, request, room, reserve, earlier: [])
    } else {
      lay_out(profile, settings, request, room, reserve: 0, earlier: fitted_copies)
    }

    function_count = layout.folding.functions.size
    if layout.variants.size > settings.max_nodes {
      most_room = room - 1
    } else if layout.variants.size == settings.max_nodes or function_count < room {
      return layout
    } else {
      (fitted_room, fitted_copies) = (room, layout.automatic_copies())
    }

    guess = settings.max_nodes - (layout.variants.size - function_count)
    room = next_room(guess, fitted_room, most_room)
  }
}

// Each try is costly, so `guess` is the room that's right if the number of copies doesn't change.
fn next_room(guess: Int, fitted_room: Int, most_room: Int) -> Int {
  // The next function's copies get the nodes that are left before any further function does.
  if fitted_room == most_room { return fitted_room + 1 }
  if fitted_room > most_room or fitted_room < guess <= most_room { return guess }
  most_room - (most_room - fitted_room) / 2
}

// Automatic copies have room for `reserve` nodes even if the functions leave fewer, so the layout
// may be over the limit. Those in `earlier` are made first.
fn lay_out(
  profile: Profile,
  settings: Settings,
  request: Request,
  room_for_functions: Int,
  reserve: Int,
  earlier: [NamedCopy],
) -> Layout {
  require least_room(profile, request.kept) <= room_for_functions
  require room_for_functions + extra_nodes(request.splits) <= settings.max_nodes
  claim result.folding.functions.size + extra_nodes(request.splits) <= result.variants.size
  claim result.variants.size
    <= max(settings.max_nodes, room_for_functions + extra_nodes(request.splits) + reserve)
  claim result.folding.tree.own.sum() == profile.tree.own.sum()
  claim result.shows_required(profile, request) and result.keeps_counts(profile)
  claim every function in result.folding.functions {
    if is_function_of(function, settings.fold) {
      profile.functions.has(function) and request.kept.has(function)
    }
  }

  claim if request.splits.all_distinct(split => split.function) {
    every id, function in profile.functions {
      if splits_for(request.splits, id) { result.has_copy_for(function) }
    }
  }

  min_samples = settings.min_samples(profile.tree.total())
  folding = fold(profile, request.kept, Set.of(settings.fold), room_for_functions, min_samples)
  function_count = folding.functions.size
  splits = request.splits_among(profile, folding.functions)
  split = Set.of(splits.map(each => each.function))
  contexts = Contexts.of(folding.tree, function_count, :outermost, split: split)
  room =
    max(settings.copies_within(settings.max_nodes - function_count - extra_nodes(splits)), reserve)
  first = copies_among(earlier, folding.functions)
  variants = make_copies(contexts.all, function_count, splits, room, min_samples, first)
  Layout { folding, split, contexts, variants }
}

// An automatic copy, in terms that don't depend on which functions are folded.
data NamedCopy { function: Function, via: List<Function?> }

fn Layout.automatic_copies(self) -> List<NamedCopy> {
  @variants.filter_map(variant => {
    if variant.is_split or variant.via.is_empty() { return none }
    via = variant.via.map(caller => caller.map(id => @folding.functions[id]))
    NamedCopy { function: @folding.functions[variant.function], via }
  })
}

// Leaves out the copies that need [other], if `functions` no longer has it.
fn copies_among(copies: [NamedCopy], functions: [Function]) -> List<Chain> {
  if copies.is_empty() { return [] }
  positions = positions_in(functions)
  copies.filter_map(named => {
    var via = Via()
    for caller in named.via {
      via.push(if caller is some(function) { try positions.get(function) } else { none })
    }

    Chain { function: try positions.get(named.function), via }
  })
}

pub fn Layout.function_of(self, node: Size) -> read Function {
  @folding.functions[@variants[node].function]
}

pub fn Layout.node_of_frame(self) -> List<Size> {
  claim result.size == @folding.tree.frames.size
  claim every at, frame in @folding.tree.frames {
    @variants.get(result[at])?.function == frame.function
  }

  // No sample is in two copies of a function, unless it's split.
  claim @folding.tree.is_keyed_once_per_stack(result, @split)

  // A split function's call goes to its own caller's copy, if there is one.
  claim @places_calls_by_caller(result)

  var node_of_context = List<Size>.filled(@contexts.all.size, 0)
  for node, variant in @variants {
    for at, member in variant.members {
      invariant every context in 0..@contexts.all.size {
        if is_member(@variants[..node], context) or variant.members[..at].has(context) {
          @variants.get(node_of_context[context]) is some(owner) and owner.members.has(context)
        }
      }

      node_of_context[member] = node
    }
  }

  @contexts.of_frame.map(context => node_of_context[context])
}

pub spec fn Layout.places_calls_by_caller(self, node_of_frame: [Size]) -> Bool {
  every at, node in node_of_frame {
    if @variants.get(node) is some(variant) and variant.is_split {
      is_node_for(@variants, variant, calling_function(@folding.tree.frames, at))
    }
  }
}

// True if a split function has a copy for this caller.
pub spec fn Layout.has_copy_for(self, caller: Function) -> Bool {
  any variant in @variants {
    variant.is_split and variant.via is [some(id)] and @folding.functions.get(id) == caller
  }
}

pub spec fn Layout.keeps_counts(self, profile: Profile) -> Bool {
  every query: Query {
    if is_kept(query.function, @folding.functions) {
      @folding.tree.samples_for(@folding.functions, query)
        == profile.tree.samples_for(profile.functions, query)
    }
  }
}

pub spec fn Layout.shows_required(self, profile: Profile, request: Request) -> Bool {
  every function in profile.functions {
    if is_required(function, request.kept) {
      any variant in @variants { @folding.functions.get(variant.function) == function }
    }
  }
}
