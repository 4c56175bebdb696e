// Draws recordings for tests. Modules and functions are only a few bytes long, so nearly every
// address is at the edge of one.
import random { Rng }
import ./recording { Address, Module, Recording, Sample, Symbol, Task }

// The modules are in this many bytes, which are at the bottom or the top of the address space.
pub const space_size = 24

// Modules share these names, and two of them are the graph's own words.
const names: List<Text> = ["a", "b", "c", "d", "[other]", "[root]"]

pub fn draw_base(edit rng: Rng) -> u64 {
  if rng.below(2) == 0 { 0 } else { u64.max_value() - (space_size - 1) }
}

pub fn draw_recording(edit rng: Rng) -> Recording {
  base = draw_base(edit rng)
  modules = draw_modules(edit rng, base)
  addresses = List.filled_by(2 + rng.below(9), _ => Address(base + u64(rng.below(space_size))))

  // Each id is above its parent's, so there's no cycle. Some of the tasks weren't recorded.
  id_count = rng.below(7)
  var tasks = List<Task>()
  for id in 0..id_count {
    stack = draw_stack(edit rng, addresses, max_depth: 3)
    if rng.below(4) > 0 {
      tasks.push(Task { id, stack, parent: draw_task(edit rng, id) })
    }
  }

  rng.shuffle(edit tasks)
  samples = List.filled_by(rng.below(16), _ => {
    Sample {
      stack: draw_stack(edit rng, addresses, max_depth: 5),
      count: 1 + rng.below(if rng.below(2) == 0 { 2 } else { 100 }),
      task: draw_task(edit rng, id_count),
    }
  })

  Recording { modules, tasks, samples }
}

fn draw_task(edit rng: Rng, id_count: Int) -> Int? {
  if id_count == 0 or rng.below(3) == 0 { none } else { rng.below(id_count) }
}

fn draw_stack(edit rng: Rng, addresses: [Address], max_depth: Int) -> List<Address> {
  List.filled_by(rng.below(max_depth + 1), _ => addresses[rng.below(addresses.size)])
}

// A module may be loaded twice, with different tables.
pub fn draw_modules(edit rng: Rng, base: u64) -> List<Module> {
  draw_stretches(edit rng, 0, space_size, max_size: 12).map(((start, size)) => {
    name: Text = ["app", "gl", "net"][rng.below(3)]
    Module {
      name,
      start: Address(base + u64(start)),
      size: Address(u64(size)),
      functions: draw_symbols(edit rng, 0, size, depth: 3),
    }
  })
}

fn draw_symbols(edit rng: Rng, start: Int, end: Int, depth: Int) -> List<Symbol> {
  if depth == 0 { return [] }

  // Two symbols may share a body.
  var stretches = draw_stretches(edit rng, start, end, max_size: 4)
  if stretches.first() is some(shared) and rng.below(4) == 0 { stretches.push(shared) }

  stretches.map(((from, size)) => {
    Symbol {
      name: names[rng.below(names.size)],
      start: Address(u64(from)),
      size: Address(u64(size)),
      inlined: draw_symbols(edit rng, from, from + size, rng.below(depth)),
    }
  })
}

// Returns starts and sizes in no order. They may touch, leave gaps or be empty, but don't overlap.
fn draw_stretches(edit rng: Rng, start: Int, end: Int, max_size: Int) -> List<(Int, Int)> {
  var stretches = List<(Int, Int)>(), next = start
  while next < end {
    size = rng.below(min(max_size, end - next) + 1)
    if rng.below(6) > 0 { stretches.push((next, size)) }
    next += size
  }

  rng.shuffle(edit stretches)
  stretches
}
