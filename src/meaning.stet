// What a recording says, for claims to compare the program's answers with. None of this is run, and
// it uses none of the program's code.
import ./function { Function, UnknownAddress }
import ./recording { Address, Module, Recording, Sample, Symbol, Task }

// One of a function's two counts: the samples that were running its own code, or all that have it
// anywhere on their stack.
pub data Query { function: Function, is_inclusive: Bool }

// True if one of the names is the function's, alone or followed by its module.
pub spec fn is_named(function: Function, names: [Text]) -> Bool {
  function.kind is :function
    and (names.has(function.name)
      or (function.module is some(module) and names.has("{function.name} ({module})")))
}

// True if the function is in one of the modules, and isn't its unknown code.
pub spec fn is_function_of(function: Function, modules: [Text]) -> Bool {
  function.kind is :function and function.module is some(module) and modules.has(module)
}

// A sample counts once or not at all, however often the function is on its stack.
pub spec fn recorded_samples(recording: Recording, query: Query) -> Int {
  recording.samples.sum(sample => if sample_counts(recording, sample, query) {
    sample.count
  } else {
    0
  })
}

pub spec fn sample_counts(recording: Recording, sample: Sample, query: Query) -> Bool {
  stack_counts(recording.modules, sample.stack, query)
    or launch_counts(recording, sample.task, query)
}

pub spec fn stack_counts(modules: [Module], stack: [Address], query: Query) -> Bool {
  running = stack.first() else {
    function = query.function
    return function.name == "[no stack]" and function.module is none and function.kind is :function
  }

  address_counts(modules, running, false, query) or callers_count(modules, stack[1..], query)
}

pub spec fn callers_count(modules: [Module], return_addresses: [Address], query: Query) -> Bool {
  query.is_inclusive
    and any address in return_addresses { address_counts(modules, address, true, query) }
}

// A worker's samples count toward the code that launched its task, and so on back.
pub spec fn launch_counts(recording: Recording, task_id: Int?, query: Query) -> Bool {
  any steps: Steps {
    task_behind(recording.tasks, task_id, steps.count) is some(task)
      and callers_count(recording.modules, task.stack, query)
  }
}

pub spec data Steps { count: Int }

// The task with this id, or its parent, or that one's parent, as far as they were recorded.
pub spec fn task_behind(tasks: [Task], task_id: Int?, steps: Int) -> Task? {
  decreases steps

  task = task_with(tasks, task_id) else return none
  if steps <= 0 { task } else { task_behind(tasks, task.parent, steps - 1) }
}

pub spec fn task_with(tasks: [Task], task_id: Int?) -> Task? {
  at = tasks.find_where(task => task.id == task_id) else return none
  tasks[at]
}

pub spec fn address_counts(
  modules: [Module],
  address: Address,
  is_return_address: Bool,
  query: Query,
) -> Bool {
  function = query.function
  code = code_of(address, is_return_address)
  module = module_at(modules, code)
    else return function.name == "[unknown]"
      and function.module is none
      and function.kind is :unknown

  names = names_at(module.functions, code - u64(module.start))
  function.module == module.name
    and if names.is_empty() {
      function.kind is :unknown and function.name == "[unknown in {module.name}]"
    } else {
      function.kind is :function
        and if query.is_inclusive {
          names.has(function.name)
        } else {
          names[names.size - 1] == function.name
        }
    }
}

// True if a sample's stack has this unknown address, or a stack that led to its task does.
pub spec fn is_sampled(recording: Recording, unknown: UnknownAddress) -> Bool {
  any sample in recording.samples { sample_has(recording, sample, unknown) }
}

pub spec fn samples_stopped_at(
  modules: [Module],
  samples: [Sample],
  unknown: UnknownAddress,
) -> Int {
  samples.sum(sample => if stops_at(modules, sample.stack, unknown) { sample.count } else { 0 })
}

pub spec fn sample_has(recording: Recording, sample: Sample, unknown: UnknownAddress) -> Bool {
  stack_has(recording.modules, sample.stack, unknown) or launch_has(recording, sample.task, unknown)
}

pub spec fn stack_has(modules: [Module], stack: [Address], unknown: UnknownAddress) -> Bool {
  stops_at(modules, stack, unknown) or (stack.size > 0 and returns_to(modules, stack[1..], unknown))
}

pub spec fn launch_has(recording: Recording, task_id: Int?, unknown: UnknownAddress) -> Bool {
  any steps: Steps {
    task_behind(recording.tasks, task_id, steps.count) is some(task)
      and returns_to(recording.modules, task.stack, unknown)
  }
}

pub spec fn stops_at(modules: [Module], stack: [Address], unknown: UnknownAddress) -> Bool {
  stack.first() is some(running) and is_unknown(modules, running, false, unknown)
}

pub spec fn returns_to(
  modules: [Module],
  return_addresses: [Address],
  unknown: UnknownAddress,
) -> Bool {
  any address in return_addresses { is_unknown(modules, address, true, unknown) }
}

// True if no table names the address, and `unknown` is its module and its offset there.
pub spec fn is_unknown(
  modules: [Module],
  address: Address,
  is_return_address: Bool,
  unknown: UnknownAddress,
) -> Bool {
  code = code_of(address, is_return_address)
  module = module_at(modules, code) else return unknown.module is none and unknown.offset == address
  names_at(module.functions, code - u64(module.start)).is_empty()
    and unknown.module == module.name
    and u64(unknown.offset) == u64(address) - u64(module.start)
}

// The byte that an address stands for. A return address is just past its call.
pub spec fn code_of(address: Address, is_return_address: Bool) -> Int {
  u64(address) - if is_return_address { 1 } else { 0 }
}

pub spec fn covers(start: Address, size: Address, code: Int) -> Bool {
  u64(start) <= code < u64(start) + u64(size)
}

pub spec fn module_at(modules: [Module], code: Int) -> Module? {
  at = modules.find_where(module => covers(module.start, module.size, code)) else return none
  modules[at]
}

// The first listed function at this offset, followed by those that are inlined there.
pub spec fn names_at(symbols: [Symbol], offset: Int) -> [Text] {
  at = symbols.find_where(symbol => covers(symbol.start, symbol.size, offset)) else return []
  [symbols[at].name] + names_at(symbols[at].inlined, offset)
}
