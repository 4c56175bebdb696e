// Turns a recording's stacks of addresses into a call tree of functions.
import ./call_tree { Builder, CallTree, Frame, Link, Tally }
import ./recording { Address, Invalid, Recording, Task }
import ./symbols { Symbols }

pub type Kind =
  | function
  | unknown  // all of one module's addresses that no table names
  | other    // the minor functions, once they're folded together

pub data Function { name: Text, module: Text?, kind: Kind }

pub data UnknownAddress { module: Text?, offset: Address }

// The tree's frames refer to `functions` by position. Only functions that were sampled are listed.
pub data Profile {
  functions: List<Function>,
  tree: CallTree,
  unknown: Map<UnknownAddress, Int>,  // each with the samples that stopped there
  unjoined: Int,  // samples whose chain of tasks leads to one that the recording lacks
}

pub fn Profile.of(recording: Recording) -> Profile {
  claim if succeeds {
    result.tree.own.sum() == recording.samples.sum(sample => sample.count)
  }

  _ = recording.total()  // Every later count is at most the total, so none can overflow.
  var resolver = Resolver { symbols: Symbols.new(recording.modules) }, tallies = List<Tally>()
  var unjoined = 0
  tasks = tasks_by_id(recording.tasks)
  for sample in recording.samples {
    origin = resolver.origin_of(sample.task, tasks)
    if origin.is_cut_short { unjoined += sample.count }
    frame = resolver.add_sample(sample.stack, sample.count, origin.top)
    tallies.push(Tally { frame, count: sample.count })
  }

  Profile {
    functions: resolver.functions.keys(),
    tree: resolver.builder.finish(tallies),
    unknown: resolver.unknown,
    unjoined,
  }
}

fn tasks_by_id(tasks: [Task]) -> Map<Int, Task> {
  var by_id = Map<Int, Task>()
  for task in tasks {
    if by_id.has(task.id) { fail Invalid { reason: "two tasks have the id {task.id}" } }
    by_id[task.id] = task
  }

  by_id
}

// Where a stack's next frame goes, and how it's entered from there.
data Top { frame: Size? = none, link: Link = :call }

// Where the stacks of a task's worker begin.
data Origin { top: Top = Top {}, is_cut_short: Bool = false }

// What is at one address: a function and those inlined into it, or a module's unknown code.
type Site = named(List<Size>) | unknown(function: Size, address: UnknownAddress)

type Resolver {
  symbols: Symbols,
  builder: Builder = Builder.new(),
  functions: Map<Function, Size> = Map(),
  unknown: Map<UnknownAddress, Int> = Map(),
  sites: Map<(Address, Bool), Site> = Map(),  // by address, and whether it's a return address
  origins: Map<Int, Origin> = Map(),          // by task
}

// Adds the stacks that led to a task's launch. Each task is only added once, so a long chain of
// them takes no more room than it does in the recording.
fn Resolver.origin_of(edit self, task_id: Int?, tasks: Map<Int, Task>) -> Origin {
  var pending = List<Int>(), origin = Origin {}, next = task_id
  while next is some(id) {
    if @origins.get(id) is some(known) {
      origin = known
      break
    }

    task = tasks.get(id) else {
      origin.is_cut_short = true
      break
    }

    if pending.size == tasks.size { fail Invalid { reason: "task {id} launched itself" } }
    pending.push(id)
    next = task.parent
  }

  for id in reverse pending {
    launcher = @add_callers(tasks[id].stack, origin.top).frame
    if launcher is not none { origin.top = Top { frame: launcher, link: :launch } }
    @origins[id] = origin
  }

  origin
}

// Adds a sample's stack to the tree, and returns its innermost frame.
fn Resolver.add_sample(edit self, stack: [Address], count: Int, start: Top) -> Size {
  running = stack.first() else {
    function = @function_id(Function { name: "[no stack]", module: none, kind: :function })
    return @builder.enter(Frame { parent: start.frame, function, link: start.link })
  }

  caller = @add_callers(stack[1..], start)
  frame = @add_address(running, is_return_address: false, top: caller)
  if @sites[(running, false)] is :unknown(_, address) { @unknown[address] += count }
  frame
}

fn Resolver.add_callers(edit self, return_addresses: [Address], start: Top) -> Top {
  var top = start
  for address in reverse return_addresses {
    top = Top { frame: @add_address(address, is_return_address: true, top: top) }
  }

  top
}

// Adds the frames for one address, and returns the innermost.
fn Resolver.add_address(edit self, address: Address, is_return_address: Bool, top: Top) -> Size {
  key = (address, is_return_address)
  if not @sites.has(key) { @sites[key] = @resolve(address, is_return_address) }

  match @sites[key] {
    :unknown(function, _) =>
      @builder.enter_group(Frame { parent: top.frame, function, link: top.link })
    :named(functions) => {
      var frame =
        @builder.enter(Frame { parent: top.frame, function: functions[0], link: top.link })
      for function in functions[1..] {
        frame = @builder.enter(Frame { parent: frame, function, link: :inlined })
      }

      frame
    }
  }
}

fn Resolver.resolve(edit self, address: Address, is_return_address: Bool) -> Site {
  location = @symbols.locate(address, is_return_address)
  module: Text? = location.module
  if location.functions.is_empty() {
    unknown = UnknownAddress { module, offset: location.offset }
    _ = @unknown.get_or_insert(unknown, 0)
    name: Text = if module is some(owner) { "[unknown in {owner}]" } else { "[unknown]" }
    return :unknown(@function_id(Function { name, module, kind: :unknown }), unknown)
  }

  functions = location.functions.map(name => Function { name, module, kind: :function })
  :named(functions.map(function => @function_id(function)))
}

fn Resolver.function_id(edit self, function: Function) -> Size {
  @functions.get_or_insert(function, @functions.size)
}
