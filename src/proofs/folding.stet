// Why folding keeps each function once, with the samples that it had.
part of fold

proof fn tallies_are_own_counts(
  profile: Profile,
  frames: [Frame],
  functions: [Function],
  tallies: [Tally],
  query: Query,
) {
  require tallies.size == profile.tree.own.size
  require every at, tally in tallies {
    tally.count == profile.tree.own[at]
      and frame_counts(frames, functions, query, tally.frame)
        == frame_counts(profile.tree.frames, profile.functions, query, at)
  }

  claim tallied(frames, functions, query, tallies)
    == profile.tree.samples_for(profile.functions, query)

  prove every n in 0..=tallies.size {
    tallied(frames, functions, query, tallies[..n])
      == range_list(0, n)
        .sum(at => if frame_counts(profile.tree.frames, profile.functions, query, at) {
          profile.tree.own[at]
        } else {
          0
        })
  }
}

proof fn kept_are_distinct(costs: [Cost], unknown: [Cost], named: [Cost], kept_count: Size) {
  require costs.all_distinct(cost => cost.function), kept_count <= named.size
  require unknown == costs.filter(cost => cost.function.kind is :unknown)
  require is_permutation(named, costs.filter(cost => cost.function.kind is not :unknown))
  claim (unknown + named[..kept_count]).all_distinct(cost => cost.function)

  permutation_distinct(
    named,
    costs.filter(cost => cost.function.kind is not :unknown),
    cost => cost.function,
  )
  prove unknown.all_distinct(cost => cost.function)
  prove named.all_distinct(cost => cost.function)
  prove every cost in named { cost.function.kind is not :unknown }
}
