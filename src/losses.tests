import random { Rng }
import ./convert { convert }
import ./layout { Limits }
import ./sketch { recording_of }

fn draw_frames(edit rng: Rng) -> List<Text> {
  List.filled_by(rng.below(5), _ => ["f", "g", "h", "i"][rng.below(4)])
}

// Joins each start to its end with a call of `f`.
fn stacks_of(starts: [List<Text>], ends: [List<Text>]) -> List<Text> {
  List.filled_by(starts.size, at => "{starts[at].join(" ")} f {ends[at].join(" ")} 1").sorted()
}

// The calls that each stack has. How often it has one only says how deep a recursion went.
fn calls_on(stacks: [Text]) -> List<List<Text>> {
  stacks
    .map(stack => {
      words = stack.words().list()
      Set.of(List.filled_by(words.size, at => "{words.get(at - 1) else ""}>{words[at]}"))
        .keys()
        .sorted()
    })
    .sorted()
}

// This knows nothing of how losses are measured. If a graph could have come from either of two
// recordings, it has lost something. Only how deep a recursion went isn't counted as a loss, so the
// stacks trade their ends at the same depth of `f`.
test "two recordings that differ can't share a graph that's said to lose nothing" (seed: u64) {
  var rng = random.new(seed)
  limits = Limits { max_nodes: 99, min_percent: 0, max_copies: rng.below(3) }
  for _ in 0..50 {
    starts = List.filled_by(2, _ => draw_frames(edit rng))
    ends = List.filled_by(2, _ => draw_frames(edit rng))
    if starts[0].count(name => name == "f") != starts[1].count(name => name == "f") { continue }

    (stacks, traded) = (stacks_of(starts, ends), stacks_of(starts, ends.reversed()))
    first = convert(recording_of(stacks.map(stack => stack[..])), limits)
    second = convert(recording_of(traded.map(stack => stack[..])), limits)
    if first.file_text() == second.file_text() and first.lost.is_empty() {
      expect calls_on(stacks) == calls_on(traded)
    }
  }
}
