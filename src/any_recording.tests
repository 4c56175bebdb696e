// Generated and drawn recordings keep every rule.
import random
import ./convert { convert }
import ./drawn { draw_recording }
import ./drawn_sketches {
  Line, draw_busy_recording, draw_deep_recursion, draw_library_calls, draw_long_chain,
  draw_many_functions, draw_minor_callers, draw_names, draw_settings, draw_thread_pool,
  recording_from,
}
import ./model { function_of }
import ./rules { expect_rules_hold }
import ./settings { Percent, Settings }

type Few = Int where 1 <= it <= 30

test "any recording's graph matches the model" (
  lines: List<Line>,
  max_nodes: Few,
  min_percent: Few?,
  max_copies: Few?,
) {
  percent = Percent.units(1000 * (min_percent else 0))
  expect_rules_hold(recording_from(lines), Settings { max_nodes, min_percent: percent, max_copies })
}

test "the graph of a recording with drawn tables and tasks matches the model" (seed: u64) {
  var rng = random.new(seed)
  expect_rules_hold(draw_recording(edit rng), Settings {
    max_nodes: 1 + rng.below(30),
    min_percent: Percent.units(rng.below(2) * rng.below(30_000)),
    max_copies: if rng.below(4) == 0 { rng.below(3) } else { none },
  })
}

test "a busy recording's graph matches the model" {
  var rng = random.new(each(0..40))
  recording = draw_busy_recording(edit rng)
  expect_rules_hold(recording, Settings { max_nodes: 3 + rng.below(60), min_percent: 0 })
}

test "a graph whose functions and copies compete for the nodes matches the model" (seed: u64) {
  var rng = random.new(seed)
  recording = draw_many_functions(edit rng)
  settings = Settings { max_nodes: 6 + rng.below(14), min_percent: Percent.units(rng.below(3000)) }
  expect_rules_hold(recording, settings)
}

test "the graph of a thread pool beside more functions than fit matches the model" (seed: u64) {
  var rng = random.new(seed)
  recording = draw_thread_pool(edit rng)
  settings = Settings { max_nodes: 10 + rng.below(30), min_percent: 0 }
  expect_rules_hold(recording, settings)
}

test "a deep recursion's graph matches the model" {
  var rng = random.new(each(0..60))
  recording = draw_deep_recursion(edit rng)
  settings = Settings { max_nodes: 2 + rng.below(8), min_percent: 0, max_copies: rng.below(3) }
  expect_rules_hold(recording, settings)
}

test "the graph of a long chain with no recursion, whose losses are cut, matches the model" {
  var rng = random.new(each(0..10))
  recording = draw_long_chain(edit rng)
  settings = Settings { max_nodes: 1 + rng.below(90), min_percent: 0, max_copies: 0 }
  expect_rules_hold(recording, settings)
}

test "a drawn recording's graph matches the model, whatever is named" (seed: u64) {
  var rng = random.new(seed)
  names = ["a", "b", "c", "a (gl)", "d (app)", "[other]", "[root]", "[no stack]", "[unknown]"]
  expect_rules_hold(draw_recording(edit rng), draw_settings(edit rng, names))
}

test "a busy graph where automatic copies meet split functions matches the model" {
  var rng = random.new(each(0..60))
  expect_rules_hold(draw_busy_recording(edit rng), Settings {
    max_nodes: 10 + rng.below(50),
    min_percent: Percent.units(rng.below(2) * rng.below(8000)),
    split: draw_names(edit rng, ["a", "b", "c", "d", "e"]),
  })
}

test "the graph of a deep recursion that's split matches the model" {
  var rng = random.new(each(0..30))
  recording = draw_deep_recursion(edit rng)
  split: List<Text> = [["r", "q"][rng.below(2)]]
  expect_rules_hold(recording, Settings { max_nodes: 6 + rng.below(12), min_percent: 0, split })
}

test "the graph of a split function with many minor callers matches the model" (seed: u64) {
  var rng = random.new(seed)
  recording = draw_minor_callers(edit rng)
  expect_rules_hold(recording, Settings {
    max_nodes: 4 + rng.below(20),
    min_percent: Percent.units(rng.below(20_000)),
    split: ["f"] + draw_names(edit rng, ["g", "x", "m0"]),
  })
}

test "a drawn recording's graph matches the model, whatever is folded" (seed: u64) {
  var rng = random.new(seed)
  settings = draw_settings(edit rng, ["a", "b", "c (gl)", "d (app)", "[other]"])
  fold = draw_names(edit rng, ["app", "gl", "net", "a", ""])
  expect_rules_hold(draw_recording(edit rng), Settings { ..settings, fold })
}

test "a graph whose stacks go in and out of a folded module matches the model" (seed: u64) {
  var rng = random.new(seed)
  settings = draw_settings(edit rng, ["a", "a (app)", "e", "g", "absent", "gone"])
  fold = draw_names(edit rng, ["app", "gl", "net"]) + ["gl"]
  expect_rules_hold(draw_library_calls(edit rng), Settings { ..settings, fold })
}

// This doesn't use the model.
test "folding a module changes no count of a function that's still shown" (seed: u64) {
  var rng = random.new(seed)
  recording = draw_library_calls(edit rng)
  settings = Settings {
    max_nodes: 999,
    min_percent: 0,
    split: draw_names(edit rng, ["a", "b", "e"]),
  }

  whole = convert(recording, settings)
  folded = convert(recording, Settings { ..settings, fold: [["app", "gl", "net"][rng.below(3)]] })
  for node in folded.nodes.filter(node => node.kind is not :other) {
    before = whole.nodes.filter(each => function_of(each) == function_of(node))
    after = folded.nodes.filter(each => function_of(each) == function_of(node))
    expect after.sum(each => each.own) == before.sum(each => each.own)
    expect after.sum(each => each.inclusive) == before.sum(each => each.inclusive)
  }
}
