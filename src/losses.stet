// Finds the calling context that a graph loses.
//
// This is measured on the stacks as they were recorded. On the folded ones, a function would seem
// to have one caller and one behavior wherever its callers or callees are in [other].
import parallel
import ./contexts { Anchor, Contexts, Subject }
import ./dependence { strongest_dependence }
import ./fold { other }
import ./function { Function }
import ./labels { caller_labels }
import ./layout { Layout }
import ./profile { Profile }

// The callers whose behavior a node hides most, or if `function` is given, those of one function
// that's folded into the node. `call` and `call_number` say which of its recursive calls they lead
// to, and the other fields are those of a Dependence.
pub data Loss {
  node: Size,
  function: Text? = none,
  call: Anchor,
  call_number: Size? = none,
  via: List<Text>,
  samples: Int,
  misplaced: Int,
  callee: Text?,
  actual: Int,
  implied: Int,
}

// Returns the worst loss first. `node_of_frame` is for the frames of the folded tree.
pub fn losses_of(
  profile: Profile,
  layout: Layout,
  node_of_frame: [Size],
  labels: Map<Function, Text>,
) -> List<Loss> {
  var worst = Map<(Size, Text?), Loss>()
  found =
    of_functions(profile, layout, node_of_frame, labels) + of_other(layout, node_of_frame, labels)

  // Under recursion, any of a function's calls may depend on its callers. Ties go to the first.
  for loss in found {
    edit rival = worst.get_or_insert((loss.node, loss.function), loss)
    if loss.misplaced > rival.misplaced { rival = loss }
  }

  worst.values().sorted_by(loss => (-loss.misplaced, loss.node, loss.function else ""))
}

fn of_functions(
  profile: Profile,
  layout: Layout,
  node_of_folded_frame: [Size],
  labels: Map<Function, Text>,
) -> List<Loss> {
  folding = layout.folding
  node_of_frame = folding.frame_of.map(frame => node_of_folded_frame[frame])
  rank_of =
    Map.of(List<Size>.filled_by(folding.ranked.size, at => at), at => (folding.ranked[at], at))
  ranked_labels = folding.ranked.map(function => labels[function])

  var losses = List<Loss>()
  for anchor in Anchor.all {
    // Ties go by rank, so that the order of a recording's samples doesn't matter.
    var contexts = Contexts.of(profile.tree, profile.functions.size, anchor, node_of_frame)
    contexts.renumber(profile.functions.map(function => rank_of[function]))
    var groups = contexts.by_subject(node_of_frame)
    if anchor is :numbered {
      // Without recursion, a function's first call is its innermost, which has been searched.
      recursive =
        Set.of(groups.keys().filter(each => each.call_number == 2).map(each => each.function))
      groups.retain((subject, _) => recursive.has(subject.function))
    }

    found = parallel.map(groups.entry_list(), group => {
      Subject { node, function, .. } = group.key
      var loss = try loss_of(group.key, anchor, contexts, group.value, ranked_labels)
      if layout.function_of(node) == other { loss.function = ranked_labels[function] }
      some(loss)
    })

    losses.append(found.filter_map(loss => loss))
  }

  losses
}

// [other] also loses which of its callers lead to which of its callees.
fn of_other(layout: Layout, node_of_frame: [Size], labels: Map<Function, Text>) -> List<Loss> {
  folding = layout.folding
  if folding.folded.is_empty() { return [] }
  kept_labels = folding.functions.map(function => labels[function])

  var losses = List<Loss>()
  for anchor in Anchor.all {
    contexts = Contexts.of(folding.tree, folding.functions.size, anchor)
    for subject, members in contexts.by_subject(node_of_frame) {
      if layout.function_of(subject.node) != other { continue }
      losses.push(loss_of(subject, anchor, contexts, members, kept_labels) else continue)
    }
  }

  losses
}

fn loss_of(
  subject: Subject,
  call: Anchor,
  contexts: Contexts,
  members: [Size],
  labels: [Text],
) -> Loss? {
  found = try strongest_dependence(contexts.all, members, :report)
  Loss {
    node: subject.node,
    call,
    call_number: subject.call_number,
    via: caller_labels(labels, found.via),
    samples: found.samples,
    misplaced: found.misplaced,
    callee: found.callee.map(id => labels[id]),
    actual: found.actual,
    implied: found.implied,
  }
}
