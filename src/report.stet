// Tells a person what a graph kept and what it lost.
import printf
import unicode
import ./dependence { callers_always_followed }
import ./graph { Graph, Node }
import ./labels { self_label }
import ./losses { Loss, callers_at_each_end }
import ./names { names_not_in, unmatched_names }

pub type RowLimit = Int where it >= 1

// `names` and `modules` are those that the graph was made with.
pub fn report(
  graph: Graph,
  title: Str,
  top: RowLimit,
  names: [Text] = [],
  modules: [Text] = [],
) -> Text {
  sections = [
    summary(graph, title, names, modules),
    copies(graph, top),
    mixed_copies(graph, top),
    losses(graph, top) + omissions(graph),
  ]
  sections.filter(section => not section.is_empty()).join("\n")
}

fn summary(graph: Graph, title: Str, names: [Text], modules: [Text]) -> Text {
  var lines: List<Text> = [
    title,
    "{samples(graph.samples)} in {counted(graph.nodes.size, "node", "nodes")}",
  ]
  if not graph.folded.is_empty() {
    functions = counted(graph.folded.sum(code => code.functions), "function", "functions")
    lines.push(
      "Folded into [other]: {functions}, {self_samples(graph.folded.sum(code => code.own))}"
    )
  }

  for code in graph.unknown {
    addresses = counted(code.addresses.size, "address", "addresses")
    own = self_samples(code.addresses.values().sum())
    lines.push("Unknown in {code.module else "no module"}: {addresses}, {own}")
  }

  if graph.unjoined > 0 {
    lines.push("Launched by an unrecorded task: {samples(graph.unjoined)}")
  }

  // Every function that a name matches has a node.
  for name in unmatched_names(graph.nodes.map(node => node.function()), names) {
    lines.push("No function matches: {name}")
  }

  // All sampled code either has a node or is counted under its module in `folded`.
  sampled =
    graph.nodes.filter_map(node => node.module) + graph.folded.filter_map(code => code.module)
  for module in names_not_in(sampled, modules) { lines.push("No module matches: {module}") }

  lines.map(line => printf.replace_control_chars(line) + "\n").join("")
}

fn copies(graph: Graph, top: RowLimit) -> Text {
  rows = graph.nodes.sorted_by(node => -node.inclusive).filter_map(node => {
    via = try node.via
    row: List<Text> = [
      node.inclusive.with_commas(),
      node.own.with_commas(),
      chain(node.shown_name(), via),
    ]
    row
  })

  if rows.is_empty() { return "" }
  "Copies that keep their callers apart:\n"
    + first_rows(["inclusive", "self", "function <- callers"], rows, [:right, :right], top)
}

fn mixed_copies(graph: Graph, top: RowLimit) -> Text {
  rows = graph.mixed.map(entry => {
    caller = graph.nodes[entry.caller]
    row: List<Text> = [
      entry.samples.with_commas(),
      entry.function,
      chain(caller.shown_name(), caller.via else []),
    ]
    row
  })

  if rows.is_empty() { return "" }
  "Copies that a shared caller mixes again:\n"
    + first_rows(["samples", "function", "caller"], rows, [:right], top)
}

fn losses(graph: Graph, top: RowLimit) -> Text {
  if graph.lost.is_empty() {
    is_any_lost = graph.unlisted.losses > 0 or not graph.mixed.is_empty()
    return if is_any_lost { "" } else { "No lost calling context was found.\n" }
  }

  rows = graph.lost.map(loss => {
    node = graph.nodes[loss.node]
    name = (loss.function else node.shown_name()) + which_call(loss)
    row: List<Text> = [
      loss.misplaced.with_commas(),
      loss.samples.with_commas(),
      loss.actual.with_commas(),
      loss.implied.with_commas(),
      loss.callee else self_label,
      chain(name, shown_callers(loss)) + which_copy(node),
    ]
    row
  })

  header: List<Text> = ["misplaced", "of", "actual", "implied", "in", "function <- callers"]
  "Calling context that the graph loses:\n"
    + first_rows(header, rows, [:right, :right, :right, :right], top)
}

// What the list of losses leaves out.
fn omissions(graph: Graph) -> Text {
  var text = ""
  if graph.unlisted.losses > 0 {
    (count, largest) = (graph.unlisted.losses.with_commas(), graph.unlisted.largest.with_commas())
    text.add("Unlisted losses in [other]: {count}, the largest misplacing {largest}\n")
  }

  if not graph.cut_short.is_empty() {
    count = graph.cut_short.size.with_commas()
    text.add("Functions not searched beyond {callers_always_followed} callers: {count}\n")
  }

  for label in graph.uncompared {
    text.add("Calls at different depths weren't compared: {printf.replace_control_chars(label)}\n")
  }

  text
}

fn shown_callers(loss: Loss) -> List<Text> {
  var callers = copy loss.via
  if loss.skipped is some(count) {
    callers.insert(callers_at_each_end, "({count.with_commas()} more)")
  }

  callers
}

fn which_call(loss: Loss) -> Text {
  if loss.call_number is some(number) { return " (call {number})" }
  if loss.call is :innermost { " (innermost)" } else { "" }
}

fn which_copy(node: Node) -> Text {
  via = node.via else return ""
  " (in the copy {chain(node.shown_name(), via)})"
}

fn first_rows(
  header: List<Text>,
  rows: [List<Text>],
  alignments: [unicode.Align],
  top: RowLimit,
) -> Text {
  var shown: List<List<Text>> = [header]
  shown.extend(rows.first_items(min(top, rows.size)))
  var text = unicode.format_table(shown, alignments)
  if rows.size > top {
    text.add("and {(rows.size - top).with_commas()} more in the graph's file\n")
  }

  text
}

fn chain(name: Str, via: [Text]) -> Text { name + via.map(caller => " <- {caller}").join("") }

fn samples(count: Int) -> Text { counted(count, "sample", "samples") }

fn self_samples(count: Int) -> Text { counted(count, "self sample", "self samples") }

fn counted(count: Int, one: Str, many: Str) -> Text {
  "{count.with_commas()} {if count == 1 { one } else { many }}"
}
