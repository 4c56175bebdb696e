// Why folding keeps each function once.
part of fold

proof fn kept_are_distinct(costs: [Cost], unknown: [Cost], named: [Cost], kept_count: Size) {
  require costs.all_distinct(cost => cost.function), kept_count <= named.size
  require unknown == costs.filter(cost => cost.function.kind is :unknown)
  require is_permutation(named, costs.filter(cost => cost.function.kind is not :unknown))
  claim (unknown + named[..kept_count]).all_distinct(cost => cost.function)

  permutation_distinct(
    named,
    costs.filter(cost => cost.function.kind is not :unknown),
    cost => cost.function,
  )
}
