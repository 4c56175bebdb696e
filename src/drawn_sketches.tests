// Draws settings, and recordings whose stacks have a shape that's hard to convert. For hard
// addresses and tasks, see drawn.tests.
import random { Rng }
import ./recording { Recording }
import ./settings { Percent, Settings }
import ./sketch { recording_of }

// So few kinds of address make recursion and shared callers common.
pub table Word | sketch: Str {
  a            | "a"
  b            | "b"
  c            | "c"
  d            | "d"
  inlined      | "e+a+f"
  gl           | "?gl"
  net          | "?net"
  nowhere      | "?"
}

pub data Step { word: Word, is_launched: Bool }
pub data Line { steps: List<Step>, count: Weight }
pub type Weight = Int where 1 <= it <= 1000

fn Line.sketch(self) -> Text {
  words = @steps.map(step => "{if step.is_launched { "=> " } else { "" }}{step.word.sketch}")
  "{words.join(" ")} {@count}"
}

pub fn recording_from(lines: [Line]) -> Recording { recording_of(lines.map(line => line.sketch())) }

// Many short stacks share enough callers to get chains of copies, which generated lists seldom do.
pub fn draw_busy_recording(edit rng: Rng) -> Recording {
  lines = List.filled_by(30, _ => {
    steps = List.filled_by(1 + rng.below(6), depth => {
      Step { word: Word.all[rng.below(depth + 2)], is_launched: rng.below(8) == 0 }
    })

    Line { steps, count: 1 + rng.below(50) }
  })

  recording_from(lines)
}

// Short stacks of more functions than a small graph has room for.
pub fn draw_many_functions(edit rng: Rng) -> Recording {
  sketches = List.filled_by(4 + rng.below(12), _ => {
    words = List.filled_by(1 + rng.below(4), _ => "f{rng.below(20)}")
    "{words.join(" ")} {1 + rng.below(50)}"
  })

  recording_of(sketches)
}

// The jobs' copies share their callers' copies, and some jobs are as cheap as the minor functions.
pub fn draw_thread_pool(edit rng: Rng) -> Recording {
  var sketches: List<Text> = ["a run 100", "b run z 100"]
  for job in 0..1 + rng.below(5) {
    (pool, count) = (["run", "run pool"][rng.below(2)], 1 + rng.below([4, 40][rng.below(2)]))
    sketches.extend(["a {pool} g{job} x {count}", "b {pool} g{job} y {count}"])
  }

  for minor in 0..10 + rng.below(20) { sketches.push("m{minor} {1 + rng.below(8)}") }
  recording_of(sketches)
}

// The stacks differ at both ends of a recursion that's about as long as a search's limit.
pub fn draw_deep_recursion(edit rng: Rng) -> Recording {
  cycle = ["r ", "r q ", "r ?gl ", "r => q "][rng.below(4)]
  middle = cycle.repeat((60 + rng.below(10)) / if cycle == "r " { 1 } else { 2 })
  sketches = List.filled_by(2 + rng.below(3), _ => {
    start = draw_words(edit rng, ["a", "b", "r", "=> a"])
    "{start}{middle}{draw_words(edit rng, ["x", "y", "r"])}{["r ", ""][rng.below(2)]}{1 + rng.below(50)}"
  })

  recording_of(sketches)
}

// The stacks differ at both ends of a chain with no recursion, which is about as long as a loss's
// `via` may be.
pub fn draw_long_chain(edit rng: Rng) -> Recording {
  middle = List.filled_by(61 + rng.below(10), at => "c{at} ").join("")
  sketches = List.filled_by(2 + rng.below(3), _ => {
    start = draw_words(edit rng, ["a", "b", "=> a"])
    "{start}{middle}{draw_words(edit rng, ["x", "y", "f"])}{1 + rng.below(50)}"
  })

  recording_of(sketches)
}

// Many minor functions call `f`, and may be folded together.
pub fn draw_minor_callers(edit rng: Rng) -> Recording {
  sketches = List.filled_by(4 + rng.below(12), _ => {
    inner = draw_words(edit rng, ["f", "g", "h"])
    "m{rng.below(9)} f {inner}{["x", "y"][rng.below(2)]} {1 + rng.below(3)}"
  })

  recording_of(sketches)
}

// The libraries call back into the app and into each other, and one has unknown code too.
pub fn draw_library_calls(edit rng: Rng) -> Recording {
  words = ["a", "b", "c", "d", "a@gl", "e@gl", "f+e@gl", "g@net", "h@net", "?gl", "=> e@gl", "=> b"]
  sketches = List.filled_by(4 + rng.below(16), _ => {
    "m{rng.below(4)} {draw_words(edit rng, words)}{draw_words(edit rng, words)}{1 + rng.below(50)}"
  })

  recording_of(sketches)
}

pub fn draw_settings(edit rng: Rng, names: [Str]) -> Settings {
  Settings {
    max_nodes: 1 + rng.below(40),
    min_percent: Percent.units(rng.below(2) * rng.below(30_000)),
    max_copies: if rng.below(4) == 0 { rng.below(3) } else { none },
    keep: draw_names(edit rng, names),
    split: draw_names(edit rng, names),
  }
}

pub fn draw_names(edit rng: Rng, names: [Str]) -> List<Text> {
  List.filled_by(rng.below(4), _ => "{names[rng.below(names.size)]}")
}

fn draw_words(edit rng: Rng, words: [Str]) -> Text {
  List.filled_by(rng.below(3), _ => "{words[rng.below(words.size)]} ").join("")
}
