// Works out a recording's stacks the slow, plain way, with none of the program's code.
import ./call_tree { Link }
import ./function { Function }
import ./recording { Address, Module, Recording, Sample, Symbol }

// The outermost frame comes first, and the stacks that launched a sample's task are included.
pub data Stack { frames: List<Frame>, count: Int, is_unjoined: Bool }

// A frame in unknown code has its offset.
pub data Frame { function: Function, link: Link, offset: Address? = none }

pub data Found { module: Text?, offset: Address, names: List<Text> }

pub fn plain_stacks(recording: Recording) -> List<Stack> {
  recording.samples.map(sample => stack_of(recording, sample))
}

fn stack_of(recording: Recording, sample: Sample) -> Stack {
  var threads: List<List<Frame>> = [frames_of(recording.modules, sample.stack, is_running: true)]
  var next = sample.task
  while recording.tasks.first_where(task => task.id == next) is some(task) {
    threads.insert(0, frames_of(recording.modules, task.stack, is_running: false))
    next = task.parent
  }

  var frames = List<Frame>()
  for thread in threads {
    for at, frame in thread {
      is_launched = at == 0 and not frames.is_empty()
      frames.push(Frame { ..frame, link: if is_launched { :launch } else { frame.link } })
    }
  }

  Stack { frames, count: sample.count, is_unjoined: next is not none }
}

fn frames_of(modules: [Module], stack: [Address], is_running: Bool) -> List<Frame> {
  var frames = List<Frame>()
  if is_running and stack.is_empty() {
    function = Function { name: "[no stack]", module: none, kind: :function }
    frames.push(Frame { function, link: :call })
  }

  for at, address in reverse stack {
    found = look_up(modules, address, is_return_address: at > 0 or not is_running)
    if found.names.is_empty() {
      name: Text = if found.module is some(module) { "[unknown in {module}]" } else { "[unknown]" }
      function = Function { name, module: found.module, kind: :unknown }
      frames.push(Frame { function, link: :call, offset: found.offset })
    }

    for depth, name in found.names {
      function = Function { name, module: found.module, kind: :function }
      frames.push(Frame { function, link: if depth == 0 { :call } else { :inlined } })
    }
  }

  frames
}

pub fn look_up(modules: [Module], address: Address, is_return_address: Bool) -> Found {
  code = number(address) - if is_return_address { 1 } else { 0 }
  module = modules.first_where(module => covers(module.start, module.size, code))
    else return Found { module: none, offset: address, names: [] }

  Found {
    module: module.name,
    offset: Address(u64(address) - u64(module.start)),
    names: names_at(module.functions, code - number(module.start)),
  }
}

fn names_at(symbols: [Symbol], offset: i128) -> List<Text> {
  symbol = symbols.first_where(symbol => covers(symbol.start, symbol.size, offset)) else return []
  var names = names_at(symbol.inlined, offset)
  names.insert(0, symbol.name)
  names
}

fn covers(start: Address, size: Address, code: i128) -> Bool {
  number(start) <= code < number(start) + number(size)
}

fn number(address: Address) -> i128 { i128(u64(address)) }
