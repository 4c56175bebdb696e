// Finds the calling context that a graph loses.
//
// This is measured on the stacks as they were recorded. On the folded ones, a function would seem
// to have one caller and one behavior wherever its callers or callees are in [other].
import parallel
import ./call_tree { CallTree }
import ./contexts { Anchor, Contexts, Subject }
import ./dependence { Search, Via, search_callers }
import ./fold { other }
import ./function { Function, positions_in }
import ./labels { caller_labels }
import ./layout { Layout }
import ./profile { Profile }
import ./recursion { Recursion }
import ./settings { Settings }

// The callers whose behavior a node hides most, or if `function` is given, those of one function
// that's folded into the node. `call` and `call_number` say which of its recursive calls they lead
// to, `skipped` counts the callers that were cut from the middle of `via`, and the other fields are
// those of a Dependence.
pub data Loss {
  node: Size,
  function: Text? = none,
  call: Anchor,
  call_number: Size? = none,
  via: List<Text>,
  skipped: Size? = none,
  samples: Int,
  misplaced: Int,
  callee: Text?,
  actual: Int,
  implied: Int,
}

// `lost` has the worst loss first. `cut_short` has the labels of the functions that may have a
// worse one, beyond the callers that a search follows. `uncompared` has those of the split
// functions that may have one, between calls with different numbers.
pub data Losses {
  lost: List<Loss>,
  unlisted: Unlisted,
  cut_short: List<Text>,
  uncompared: List<Text>,
}

// How many losses were found but not listed, and the most samples that one of them misplaces.
pub data Unlisted { losses: Int = 0, largest: Int = 0 }

// A long `via` keeps this many callers at each end.
pub const callers_at_each_end = 32

// What one search found of the function with this label, in one node. `function` is as in a Loss.
type Finding { node: Size, function: Text?, label: Text, loss: Loss?, most_hidden: Int }
  claim if @loss is some(loss) {
    loss.node == @node and loss.function == @function and loss.via.size <= 2 * callers_at_each_end
  }

pub fn losses_of(
  profile: Profile,
  layout: Layout,
  node_of_folded_frame: [Size],
  labels: Map<Function, Text>,
  settings: Settings,
) -> Losses {
  claim result.lost.size <= layout.variants.size + settings.max_nodes
  claim every loss in result.lost { loss.via.size <= 2 * callers_at_each_end }

  var worst = Map<(Size, Text?), Loss>()
  findings = findings_in_functions(profile, layout, node_of_folded_frame, labels)
    + findings_in_other(layout, node_of_folded_frame, labels)

  // Under recursion, any of a function's calls may depend on its callers.
  for finding in findings {
    invariant every key, loss in worst {
      key == (loss.node, loss.function)
        and loss.node < layout.variants.size
        and loss.via.size <= 2 * callers_at_each_end
    }

    loss = finding.loss else continue
    edit rival = worst.get_or_insert((finding.node, finding.function), loss)
    if loss.rank() < rival.rank() { rival = loss }
  }

  cut_short = findings.filter(finding => {
    finding.most_hidden > (worst.get((finding.node, finding.function))?.misplaced else 0)
  })

  found = worst.values().sorted_by(loss => (-loss.misplaced, loss.node, loss.function else ""))
  proof one_own_loss_per_node(found, layout.variants.size)
  (lost, unlisted) =
    shortlist(found, settings.max_nodes, settings.min_samples(profile.tree.total()))
  Losses {
    lost,
    unlisted,
    cut_short: Set.of(cut_short.map(finding => finding.label)).keys().sorted(),
    uncompared: uncompared(layout, node_of_folded_frame).map(function => labels[function]).sorted(),
  }
}

// An outer call is only compared with its node's calls that have the same number. Without a split,
// the node also has the calls that lead to them, and a difference would show in one of those.
fn uncompared(layout: Layout, node_of_folded_frame: [Size]) -> List<Function> {
  if layout.split.is_empty() { return [] }
  tree = layout.folding.tree
  recursion = Recursion.of(tree, layout.folding.functions.size)
  var numbers_in_node = Map<Size, Set<Size>>(), outer_nodes = Set<Size>()
  for at, frame in tree.frames {
    if not layout.split.has(frame.function) { continue }
    if recursion.outer_calls[at] is some(outer) { outer_nodes.add(node_of_folded_frame[outer]) }
    numbers_in_node.get_or_insert(node_of_folded_frame[at], Set()).add(recursion.call_numbers[at])
  }

  nodes = outer_nodes.keys().filter(node => numbers_in_node[node].size > 1)
  Set.of(nodes.map(node => copy layout.function_of(node))).keys()
}

// The worst comes first. Ties go by the call, so that the order of the samples doesn't matter.
fn Loss.rank(self) -> (Int, Int, Int) { (-@misplaced, Int(@call), @call_number else 0) }

proof fn one_own_loss_per_node(found: [Loss], node_count: Size) {
  require found.all_distinct(loss => (loss.node, loss.function))
  require every loss in found { loss.node < node_count }
  claim found.count(loss => loss.function is none) <= node_count

  pigeonhole_in_range(found.filter(loss => loss.function is none), loss => loss.node, 0, node_count)
}

// Lists each node's own loss, and the first `room` of the folded functions' that are large enough.
fn shortlist(found: [Loss], room: Int, min_misplaced: Int) -> (List<Loss>, Unlisted) {
  require room >= 0
  claim result.0.size <= found.count(loss => loss.function is none) + room
  claim every loss in result.0 {
    found.has(loss) and (loss.function is none or loss.misplaced >= min_misplaced)
  }

  // Every loss is either listed or counted, and only a folded function's can be left out.
  claim result.0.size + result.1.losses == found.size
  claim every loss in found {
    result.0.has(loss) or (loss.function is not none and loss.misplaced <= result.1.largest)
  }

  var listed = List<Loss>(), unlisted = Unlisted {}, room_left = room
  for at, loss in found {
    invariant listed.size + room_left == found[..at].count(each => each.function is none) + room

    if loss.function is none {
      listed.push(loss)
    } else if loss.misplaced >= min_misplaced and room_left > 0 {
      listed.push(loss)
      room_left -= 1
    } else {
      unlisted.losses += 1
      unlisted.largest = max(unlisted.largest, loss.misplaced)
    }
  }

  (listed, unlisted)
}

// A call tree to search, either as it was recorded or as it was folded.
data Stacks {
  tree: read CallTree,
  functions: [Function],  // those that its frames refer to
  ranked: [Function],     // the same, costliest first
  node_of_frame: [Size],  // the node that each of its frames is in
}

// Each function is searched on the recorded stacks, whether or not it's folded.
fn findings_in_functions(
  profile: Profile,
  layout: Layout,
  node_of_folded_frame: [Size],
  labels: Map<Function, Text>,
) -> List<Finding> {
  claim every finding in result { finding.node < layout.variants.size }

  node_of_recorded_frame = layout.folding.frame_of.map(frame => node_of_folded_frame[frame])
  recorded = Stacks {
    tree: profile.tree,
    functions: profile.functions,
    ranked: layout.folding.ranked,
    node_of_frame: node_of_recorded_frame,
  }

  recorded.findings(layout, labels, is_searched: _ => true)
}

// [other] as a whole also loses which of its callers lead to which of its callees.
fn findings_in_other(
  layout: Layout,
  node_of_folded_frame: [Size],
  labels: Map<Function, Text>,
) -> List<Finding> {
  claim every finding in result { finding.node < layout.variants.size }

  folding = layout.folding
  if folding.folded.is_empty() { return [] }
  folded = Stacks {
    tree: folding.tree,
    functions: folding.functions,
    ranked: folding.functions,
    node_of_frame: node_of_folded_frame,
  }

  folded.findings(layout, labels, is_searched: node => layout.function_of(node) == other)
}

// Searches the callers of each function in the chosen nodes, from each anchor.
fn Stacks.findings(
  self,
  layout: Layout,
  labels: Map<Function, Text>,
  is_searched: fn(Size) -> Bool,
) -> List<Finding> {
  claim every finding in result { finding.node < layout.variants.size }

  recursion = Recursion.of(@tree, @functions.size)
  rank_of = positions_in(@ranked)
  ranks = @functions.map(function => rank_of[function])
  ranked_labels = @ranked.map(function => labels[function])

  var findings = List<Finding>()
  for anchor in Anchor.all {
    // Ties go by rank, so that the order of a recording's samples doesn't matter.
    var contexts = Contexts.for_losses(@tree, recursion, anchor, @node_of_frame)
    contexts.renumber(ranks)
    var groups = contexts.by_subject(@node_of_frame)
    if anchor is :numbered {
      // Without recursion, a function's first call is its innermost, which has been searched.
      recursive =
        Set.of(groups.keys().filter(each => each.call_number == 2).map(each => each.function))
      groups.retain((subject, _) => recursive.has(subject.function))
    }

    // A lone context has none to differ from, and a deep recursion has one for each of its calls.
    groups.retain((subject, members) => members.size > 1 and is_searched(subject.node))
    found = parallel.map(groups.entry_list(), group => {
      is_folded = layout.function_of(group.key.node) != @ranked[group.key.function]
      finding_of(group.key, anchor, contexts, group.value, ranked_labels, is_folded)
    })

    findings.append(found.filter_map(finding => finding))
  }

  findings
}

// Returns none if there's no loss, and no room for a hidden one.
fn finding_of(
  subject: Subject,
  call: Anchor,
  contexts: Contexts,
  members: [Size],
  labels: [Text],
  is_folded: Bool,
) -> Finding? {
  Search { strongest, most_hidden } = search_callers(contexts.all, members, :report)
  if strongest is none and most_hidden == 0 { return none }

  label = labels[subject.function]
  function: Text? = if is_folded { label } else { none }
  loss = strongest.map(found => {
    (via, skipped) = cut_middle(found.via)
    Loss {
      node: subject.node,
      function,
      call,
      call_number: subject.call_number,
      via: caller_labels(labels, via),
      skipped,
      samples: found.samples,
      misplaced: found.misplaced,
      callee: found.callee.map(id => labels[id]),
      actual: found.actual,
      implied: found.implied,
    }
  })

  Finding { node: subject.node, function, label, loss, most_hidden }
}

// Returns the ends of a long chain, and how many callers were between them.
fn cut_middle(via: Via) -> (Via, Size?) {
  skipped = via.size - 2 * callers_at_each_end
  if skipped <= 0 { return (via, none) }
  (via[..callers_at_each_end] + via[callers_at_each_end + skipped..], skipped)
}
