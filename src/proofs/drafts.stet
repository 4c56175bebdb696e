// What holds of every draft and layout that's tried for a request.
part of layout

spec fn Draft.meets(self, profile: Profile, settings: Settings, request: Request) -> Bool {
  @folding.functions.size + extra_nodes(@splits) + @room_for_copies <= settings.max_nodes
    and is_folding_for(@folding, profile, settings, request)
    and are_splits_for(@splits, @folding, profile, request)
}

spec fn Layout.meets(self, profile: Profile, settings: Settings, request: Request) -> Bool {
  @variants.size <= settings.max_nodes
    and is_folding_for(@folding, profile, settings, request)
    and are_splits_for(@splits, @folding, profile, request)
}

// True if the folding changes no count, keeps what's required, and has no more of a folded module.
spec fn is_folding_for(
  folding: Folding,
  profile: Profile,
  settings: Settings,
  request: Request,
) -> Bool {
  folding.tree.own.sum() == profile.tree.own.sum()
    and (every query: Query {
      if is_kept(query.function, folding.functions) {
        folding.tree.samples_for(folding.functions, query)
          == profile.tree.samples_for(profile.functions, query)
      }
    })
    and (every function in profile.functions {
      if is_required(function, request.kept) { folding.functions.has(function) }
    })
    and every function in folding.functions {
      if is_function_of(function, settings.fold) {
        profile.functions.has(function) and request.kept.has(function)
      }
    }
}

// True if the splits have a copy for each caller that the request's do.
spec fn are_splits_for(
  splits: [Split],
  folding: Folding,
  profile: Profile,
  request: Request,
) -> Bool {
  (if request.splits.all_distinct(split => split.function) {
    splits.all_distinct(split => split.function)
  })
    and every id, function in profile.functions {
      if splits_for(request.splits, id) {
        any at in 0..folding.functions.size {
          folding.functions[at] == function and splits_for(splits, at)
        }
      }
    }
}

// True if each function has a node, and so does each copy that the splits call for.
spec fn have_every_node(variants: [Variant], folding: Folding, splits: [Split]) -> Bool {
  (every function in 0..folding.functions.size {
    any variant in variants { variant.function == function }
  }) and if splits.all_distinct(split => split.function) { carry_out(variants, splits) }
}
