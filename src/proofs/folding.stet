// Why folding keeps each function once.
part of fold

proof fn kept_are_distinct(
  costs: [Cost],
  requested: Set<Function>,
  modules: Set<Text>,
  required: [Cost],
  optional: [Cost],
  kept_count: Size,
) {
  require costs.all_distinct(cost => cost.function), kept_count <= optional.size
  require required == costs.filter(cost => is_required(cost.function, requested))
  require is_permutation(
    optional,
    costs.filter(cost => is_optional(cost.function, requested, modules)),
  )
  claim (required + optional[..kept_count]).all_distinct(cost => cost.function)

  // Sorting the optional functions repeats none of them.
  permutation_distinct(
    optional,
    costs.filter(cost => is_optional(cost.function, requested, modules)),
    cost => cost.function,
  )
}
