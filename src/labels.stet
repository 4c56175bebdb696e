// Gives each function a label of its own, for the places that refer to a function by name.
import ./dependence { Via }
import ./function { Function }

// These stand where a caller or a callee would: the start of the stack, and a function's own code.
pub const root_label = "[root]"
pub const self_label = "[self]"

// A label is the function's name, followed by its module if the name is shared.
pub fn labels_of(functions: [Function]) -> Map<Function, Text> {
  claim every function in functions { result.has(function) }

  // No label can be taken for another function's, or for one of the two above.
  claim every function, label in result {
    label != root_label
      and label != self_label
      and every rival, rival_label in result { rival == function or rival_label != label }
  }

  var taken = Set<Text>(), uses = Map<Text, Int>()
  for label in [root_label, self_label] {
    taken.add(label)
    uses.increment(label)
  }

  for function in functions { uses.increment(function.name) }

  var labels = Map<Function, Text>()
  for function in functions.sorted_by(each => (each.module else "", each.name, each.kind.name)) {
    invariant taken.has(root_label) and taken.has(self_label)
    invariant every _, label in labels { taken.has(label) }

    var label = copy function.name
    if uses[function.name] > 1 and function.module is some(module) { label.add(" ({module})") }

    // A function's real name may look like another's label.
    while taken.has(label) { label.add("'") }
    taken.add(label)
    labels[function] = label
  }

  labels
}

// `labels` has the label of each function that `via` may refer to.
pub fn caller_labels(labels: [Text], via: Via) -> List<Text> {
  via.map(caller => if caller is some(id) { labels[id] } else { root_label })
}
