// What a recording says, for claims to compare the program's answers with. None of this is run, and
// it uses none of the program's code.
import ./function { Function }
import ./recording { Address, Module, Recording, Sample, Symbol, Task }

// One of a function's two counts: the samples that were running its own code, or all that have it
// anywhere on their stack.
pub data Query { function: Function, is_inclusive: Bool }

// A sample counts once or not at all, however often the function is on its stack.
pub spec fn recorded_samples(recording: Recording, query: Query) -> Int {
  recording.samples.sum(sample => if sample_counts(recording, sample, query) {
    sample.count
  } else {
    0
  })
}

pub spec fn sample_counts(recording: Recording, sample: Sample, query: Query) -> Bool {
  stack_counts(recording.modules, sample.stack, query)
    or launch_counts(recording, sample.task, query)
}

pub spec fn stack_counts(modules: [Module], stack: [Address], query: Query) -> Bool {
  running = stack.first() else {
    function = query.function
    return function.name == "[no stack]" and function.module is none and function.kind is :function
  }

  address_counts(modules, running, false, query) or callers_count(modules, stack[1..], query)
}

pub spec fn callers_count(modules: [Module], return_addresses: [Address], query: Query) -> Bool {
  query.is_inclusive
    and any address in return_addresses { address_counts(modules, address, true, query) }
}

// A worker's samples count toward the code that launched its task, and so on back.
pub spec fn launch_counts(recording: Recording, task_id: Int?, query: Query) -> Bool {
  any steps: Steps {
    task_behind(recording.tasks, task_id, steps.count) is some(task)
      and callers_count(recording.modules, task.stack, query)
  }
}

pub spec data Steps { count: Int }

// The task with this id, or its parent, or that one's parent, as far as they were recorded.
pub spec fn task_behind(tasks: [Task], task_id: Int?, steps: Int) -> Task? {
  decreases steps

  task = task_with(tasks, task_id) else return none
  if steps <= 0 { task } else { task_behind(tasks, task.parent, steps - 1) }
}

pub spec fn task_with(tasks: [Task], task_id: Int?) -> Task? {
  at = tasks.find_where(task => task.id == task_id) else return none
  tasks[at]
}

pub spec fn address_counts(
  modules: [Module],
  address: Address,
  is_return_address: Bool,
  query: Query,
) -> Bool {
  function = query.function
  code = code_of(address, is_return_address)
  module = module_at(modules, code)
    else return function.name == "[unknown]"
      and function.module is none
      and function.kind is :unknown

  names = names_at(module.functions, code - u64(module.start))
  function.module == module.name
    and if names.is_empty() {
      function.kind is :unknown and function.name == "[unknown in {module.name}]"
    } else {
      function.kind is :function
        and if query.is_inclusive {
          names.has(function.name)
        } else {
          names[names.size - 1] == function.name
        }
    }
}

// The byte that an address stands for. A return address is just past its call.
pub spec fn code_of(address: Address, is_return_address: Bool) -> Int {
  u64(address) - if is_return_address { 1 } else { 0 }
}

pub spec fn covers(start: Address, size: Address, code: Int) -> Bool {
  u64(start) <= code < u64(start) + u64(size)
}

pub spec fn module_at(modules: [Module], code: Int) -> Module? {
  at = modules.find_where(module => covers(module.start, module.size, code)) else return none
  modules[at]
}

// The first listed function at this offset, followed by those that are inlined there.
pub spec fn names_at(symbols: [Symbol], offset: Int) -> [Text] {
  at = symbols.find_where(symbol => covers(symbol.start, symbol.size, offset)) else return []
  [symbols[at].name] + names_at(symbols[at].inlined, offset)
}
