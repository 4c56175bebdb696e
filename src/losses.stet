// Finds the calling context that a graph loses.
//
// This is measured on the stacks as they were recorded. On the folded ones, a function would seem
// to have one caller and one behavior wherever its callers or callees are in [other].
import parallel
import ./contexts { Anchor, Contexts, Subject }
import ./dependence { Search, search_callers }
import ./fold { other }
import ./function { Function }
import ./labels { caller_labels }
import ./layout { Layout }
import ./profile { Profile }

// The callers whose behavior a node hides most, or if `function` is given, those of one function
// that's folded into the node. `call` and `call_number` say which of its recursive calls they lead
// to, and the other fields are those of a Dependence.
pub data Loss {
  node: Size,
  function: Text? = none,
  call: Anchor,
  call_number: Size? = none,
  via: List<Text>,
  samples: Int,
  misplaced: Int,
  callee: Text?,
  actual: Int,
  implied: Int,
}

// `lost` has the worst loss first. `cut_short` has the labels of the functions that may have a
// worse one, beyond the callers that a search follows.
pub data Losses { lost: List<Loss>, cut_short: List<Text> }

// What one search found of the function with this label, in one node.
data Finding { node: Size, label: Text, loss: Loss?, most_hidden: Int }

// `node_of_frame` is for the frames of the folded tree.
pub fn losses_of(
  profile: Profile,
  layout: Layout,
  node_of_frame: [Size],
  labels: Map<Function, Text>,
) -> Losses {
  var worst = Map<(Size, Text), Loss>()
  findings =
    of_functions(profile, layout, node_of_frame, labels) + of_other(layout, node_of_frame, labels)

  // Under recursion, any of a function's calls may depend on its callers. Ties go to the first.
  for finding in findings {
    loss = finding.loss else continue
    edit rival = worst.get_or_insert((finding.node, finding.label), loss)
    if loss.misplaced > rival.misplaced { rival = loss }
  }

  cut_short = findings.filter(finding => {
    finding.most_hidden > (worst.get((finding.node, finding.label))?.misplaced else 0)
  })

  Losses {
    lost: worst.values().sorted_by(loss => (-loss.misplaced, loss.node, loss.function else "")),
    cut_short: Set.of(cut_short.map(finding => finding.label)).keys().sorted(),
  }
}

fn of_functions(
  profile: Profile,
  layout: Layout,
  node_of_folded_frame: [Size],
  labels: Map<Function, Text>,
) -> List<Finding> {
  folding = layout.folding
  node_of_frame = folding.frame_of.map(frame => node_of_folded_frame[frame])
  rank_of =
    Map.of(List<Size>.filled_by(folding.ranked.size, at => at), at => (folding.ranked[at], at))
  ranked_labels = folding.ranked.map(function => labels[function])

  var findings = List<Finding>()
  for anchor in Anchor.all {
    // Ties go by rank, so that the order of a recording's samples doesn't matter.
    var contexts = Contexts.of(profile.tree, profile.functions.size, anchor, node_of_frame)
    contexts.renumber(profile.functions.map(function => rank_of[function]))
    var groups = contexts.by_subject(node_of_frame)
    if anchor is :numbered {
      // Without recursion, a function's first call is its innermost, which has been searched.
      recursive =
        Set.of(groups.keys().filter(each => each.call_number == 2).map(each => each.function))
      groups.retain((subject, _) => recursive.has(subject.function))
    }

    found = parallel.map(groups.entry_list(), group => {
      is_folded = layout.function_of(group.key.node) == other
      finding_of(group.key, anchor, contexts, group.value, ranked_labels, is_folded)
    })

    findings.append(found.filter_map(finding => finding))
  }

  findings
}

// [other] also loses which of its callers lead to which of its callees.
fn of_other(layout: Layout, node_of_frame: [Size], labels: Map<Function, Text>) -> List<Finding> {
  folding = layout.folding
  if folding.folded.is_empty() { return [] }
  kept_labels = folding.functions.map(function => labels[function])

  var findings = List<Finding>()
  for anchor in Anchor.all {
    contexts = Contexts.of(folding.tree, folding.functions.size, anchor)
    for subject, members in contexts.by_subject(node_of_frame) {
      if layout.function_of(subject.node) != other { continue }
      finding = finding_of(subject, anchor, contexts, members, kept_labels, is_folded: false)
      findings.push(finding else continue)
    }
  }

  findings
}

// Returns none if there's no loss, and no room for a hidden one.
fn finding_of(
  subject: Subject,
  call: Anchor,
  contexts: Contexts,
  members: [Size],
  labels: [Text],
  is_folded: Bool,
) -> Finding? {
  Search { strongest, most_hidden } = search_callers(contexts.all, members, :report)
  if strongest is none and most_hidden == 0 { return none }

  label = labels[subject.function]
  loss = strongest.map(found => {
    Loss {
      node: subject.node,
      function: if is_folded { label } else { none },
      call,
      call_number: subject.call_number,
      via: caller_labels(labels, found.via),
      samples: found.samples,
      misplaced: found.misplaced,
      callee: found.callee.map(id => labels[id]),
      actual: found.actual,
      implied: found.implied,
    }
  })

  Finding { node: subject.node, label, loss, most_hidden }
}
