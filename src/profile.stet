// Turns a recording's stacks of addresses into a call tree of functions.
part proofs/resolver

import ./call_tree { Builder, CallTree, Frame, Link, Tally, caller_counts, frame_counts, tallied }
import ./function { Function, UnknownAddress }
import ./meaning {
  Query, Steps, address_counts, callers_count, is_sampled, is_unknown, launch_counts, launch_has,
  recorded_samples, returns_to, sample_counts, sample_has, samples_stopped_at, stack_counts,
  stack_has, stops_at, task_behind, task_with,
}
import ./recording { Address, Invalid, Recording, Task }
import ./symbols { Symbols }

// The tree's frames refer to `functions` by position. Only functions that were sampled are listed.
pub type Profile {
  pub readonly functions: List<Function>,
  pub readonly tree: CallTree,
  pub readonly unknown: Map<UnknownAddress, Int>,  // each with the samples that stopped there
  pub readonly unjoined: Int,  // samples whose chain of tasks leads to one that the recording lacks
}
  claim @functions.all_distinct(function => function)
  claim every function in @functions { function.kind is not :other }

pub fn Profile.of(recording: Recording) -> Profile {
  claim if succeeds {
    result.tree.own.sum() == recording.samples.sum(sample => sample.count)
  }

  // The tree gives each function the samples that the recording does.
  claim if succeeds {
    every query: Query {
      result.tree.samples_for(result.functions, query) == recorded_samples(recording, query)
    }
  }

  claim if succeeds {
    every unknown: UnknownAddress {
      if is_sampled(recording, unknown) {
        result.unknown.get(unknown)
          == samples_stopped_at(recording.modules, recording.samples, unknown)
      }
    }
  }

  _ = recording.total()  // Every later count is at most the total, so none can overflow.
  var resolver = Resolver {
    symbols: Symbols.new(recording.modules),
    recording: proof_only(recording),
  }

  var tallies = List<Tally>(), unjoined = 0
  tasks = tasks_by_id(recording.tasks)
  for at, sample in recording.samples {
    invariant identical(resolver.recording, recording) and tallies.size == at
    invariant every i in 0..at {
      tallies[i].count == recording.samples[i].count and resolver.has_frame(tallies[i].frame)
    }

    invariant every query: Query {
      every i in 0..at {
        resolver.counts(query, tallies[i].frame)
          == sample_counts(recording, recording.samples[i], query)
      }
    }

    invariant every unknown: UnknownAddress {
      resolver.stopped_at(unknown)
          == samples_stopped_at(recording.modules, recording.samples[..at], unknown)
        and every i in 0..at {
          if sample_has(recording, recording.samples[i], unknown) { resolver.unknown.has(unknown) }
        }
    }

    origin = resolver.origin_of(sample.task, tasks)
    if origin.is_unjoined { unjoined += sample.count }
    frame = resolver.add_sample(sample.stack, sample.count, origin.top)
    tallies.push(Tally { frame, count: sample.count })
  }

  prove every query: Query {
    tallied(resolver.builder.frames, resolver.functions, query, tallies)
      == recorded_samples(recording, query)
  } by {
    tallies_are_samples(recording, resolver.builder.frames, resolver.functions, tallies, query)
  }

  Profile {
    functions: resolver.functions,
    tree: resolver.builder.finish(tallies),
    unknown: resolver.unknown,
    unjoined,
  }
}

fn tasks_by_id(tasks: [Task]) -> Map<Int, Task> {
  claim if succeeds {
    every id: Int { result.get(id) == task_with(tasks, id) }
  }

  var by_id = Map<Int, Task>()
  for task in tasks {
    if by_id.has(task.id) { fail Invalid { reason: "two tasks have the id {task.id}" } }
    by_id[task.id] = task
  }

  by_id
}

// Where a stack's next frame goes, and how it's entered from there.
data Top { frame: Size? = none, link: Link = :call }

// Where the stacks of a task's worker begin. It's unjoined if the chain of tasks leads to one that
// the recording lacks.
data Origin { top: Top = Top {}, is_unjoined: Bool = false }

// What is at one address: a function and those inlined into it, or a module's unknown code.
type Site = named(List<Size>) | unknown(function: Size, address: UnknownAddress)

type Resolver {
  symbols: Symbols,
  builder: Builder = Builder.new(),
  functions: List<Function> = [],
  function_ids: Map<Function, Size> = Map(),
  unknown: Map<UnknownAddress, Int> = Map(),
  sites: Map<(Address, Bool), Site> = Map(),  // by address, and whether it's a return address
  origins: Map<Int, Origin> = Map(),          // by task
  recording: ProofOnly<Recording>,
}
  claim @symbols.tables == @recording.modules
  claim every function, id in @function_ids { @functions.get(id) == function }
  claim every id, function in @functions { @function_ids.get(function) == id }
  claim every function in @functions { function.kind is not :other }
  claim every frame in @builder.frames { frame.function < @functions.size }
  claim every key, site in @sites { @is_site_of(site, key.0, key.1) }
  claim every key, site in @sites { @lists(site, key.0, key.1) }
  claim every id, origin in @origins { @is_origin_of(origin, id) }
  claim every method { @keeps(old self) }
  claim every method except [add_sample] { @adds_no_samples(old self) }

// Adds the stacks that led to a task's launch. Each task is only added once, so a long chain of
// them takes no more room than it does in the recording.
fn Resolver.origin_of(edit self, task_id: Int?, tasks: Map<Int, Task>) -> Origin {
  proved require every id: Int { tasks.get(id) == task_with(@recording.tasks, id) }
  claim if succeeds { @is_origin_of(result, task_id) }

  var pending = List<Int>(), origin = Origin {}, next = task_id
  while next is some(id) {
    invariant origin.top.frame is none and (pending.first() else next) == task_id
    invariant every i, each in pending {
      tasks.get(each) is some(task) and task.parent == (pending.get(i + 1) else next)
    }

    if @origins.get(id) is some(known) {
      origin = known
      break
    }

    task = tasks.get(id) else {
      origin.is_unjoined = true
      break
    }

    if pending.size == tasks.size { fail Invalid { reason: "task {id} launched itself" } }
    pending.push(id)
    next = task.parent
  }

  prove @is_origin_of(origin, next)
  for at, id in reverse pending {
    invariant @keeps(old self)
      and @adds_no_samples(old self)
      and @is_origin_of(origin, pending.get(at) else next)

    launcher = @add_callers(tasks[id].stack, origin.top).frame
    if launcher is not none { origin.top = Top { frame: launcher, link: :launch } }
    prove every query: Query {
      @counts_below(query, origin.top.frame) == launch_counts(@recording, id, query)
    } by {
      one_launch_back(@recording, id, query)
    }

    prove every unknown: UnknownAddress {
      if launch_has(@recording, id, unknown) { @unknown.has(unknown) }
    } by {
      unknown_one_launch_back(@recording, id, unknown)
    }

    @origins[id] = origin
  }

  origin
}

// Adds a sample's stack to the tree, and returns its innermost frame.
fn Resolver.add_sample(edit self, stack: [Address], count: Int, start: Top) -> Size {
  proved require @has_frame(start.frame)
  claim @has_frame(result)
  claim every query: Query {
    @counts(query, result)
      == (stack_counts(@recording.modules, stack, query) or @counts_below(query, start.frame))
  }

  claim every unknown: UnknownAddress {
    (if stack_has(@recording.modules, stack, unknown) { @unknown.has(unknown) })
      and @stopped_at(unknown)
        == (old self).stopped_at(unknown)
          + if stops_at(@recording.modules, stack, unknown) { count } else { 0 }
  }

  running = stack.first() else {
    function = @function_id(Function { name: "[no stack]", module: none, kind: :function })
    spec before = self
    frame = @builder.enter(Frame { parent: start.frame, function, link: start.link })
    proof frames_are_kept(before.builder.frames, @functions, @builder.frames, @functions)
    return frame
  }

  caller = @add_callers(stack[1..], start)
  frame = @add_address(running, is_return_address: false, top: caller)
  if @sites[(running, false)] is :unknown(_, address) { @unknown[address] += count }
  frame
}

fn Resolver.add_callers(edit self, return_addresses: [Address], start: Top) -> Top {
  proved require @has_frame(start.frame)
  claim @has_frame(result.frame) and (result.frame is not none or start.frame is none)
  claim every query: Query {
    @counts_below(query, result.frame)
      == (callers_count(@recording.modules, return_addresses, query)
        or @counts_below(query, start.frame))
  }

  claim every unknown: UnknownAddress {
    if returns_to(@recording.modules, return_addresses, unknown) { @unknown.has(unknown) }
  }

  var top = start
  for address in reverse return_addresses {
    top = Top { frame: @add_address(address, is_return_address: true, top: top) }
  }

  top
}

// Adds the frames for one address, and returns the innermost.
fn Resolver.add_address(edit self, address: Address, is_return_address: Bool, top: Top) -> Size {
  proved require @has_frame(top.frame)
  claim @has_frame(result)
  claim every query: Query {
    @counts(query, result)
      == (address_counts(@recording.modules, address, is_return_address, query)
        or @counts_below(query, top.frame))
  }

  claim @sites.get((address, is_return_address)) is some(site)
    and @lists(site, address, is_return_address)

  key = (address, is_return_address)
  if not @sites.has(key) { @sites[key] = @resolve(address, is_return_address) }

  spec before = self
  frame = enter_site(edit @builder, @sites[key], top, proof_only(@functions))
  proof frames_are_kept(before.builder.frames, @functions, @builder.frames, @functions)
  frame
}

fn enter_site(
  edit builder: Builder,
  site: Site,
  top: Top,
  functions: ProofOnly<List<Function>>,
) -> Size {
  proved require (top.frame else -1) < builder.frames.size
  proved require every id in ids_at(site) { id < functions.size }
  proved require every frame in builder.frames { frame.function < functions.size }
  claim (old builder).frames.is_prefix_of(builder.frames) and result < builder.frames.size
  claim every frame in builder.frames { frame.function < functions.size }
  claim every query: Query {
    frame_counts(builder.frames, functions, query, result)
      == (ids_count(ids_at(site), functions, query)
        or caller_counts((old builder).frames, functions, query, top.frame))
  }

  match site {
    :unknown(function, _) =>
      builder.enter_group(Frame { parent: top.frame, function, link: top.link })
    :named(ids) => {
      var frame = builder.enter(Frame { parent: top.frame, function: ids[0], link: top.link })
      for at in 1..ids.size {
        invariant (old builder).frames.is_prefix_of(builder.frames) and frame < builder.frames.size
        invariant every each in builder.frames { each.function < functions.size }
        invariant every query: Query {
          frame_counts(builder.frames, functions, query, frame)
            == (ids_count(ids[..at], functions, query)
              or caller_counts((old builder).frames, functions, query, top.frame))
        }

        frame = builder.enter(Frame { parent: frame, function: ids[at], link: :inlined })
      }

      frame
    }
  }
}

fn Resolver.resolve(edit self, address: Address, is_return_address: Bool) -> Site {
  claim @is_site_of(result, address, is_return_address)
    and @lists(result, address, is_return_address)

  location = @symbols.locate(address, is_return_address)
  module: Text? = location.module
  if location.functions.is_empty() {
    unknown = UnknownAddress { module, offset: location.offset }
    _ = @unknown.get_or_insert(unknown, 0)
    name: Text = if module is some(owner) { "[unknown in {owner}]" } else { "[unknown]" }
    return :unknown(@function_id(Function { name, module, kind: :unknown }), unknown)
  }

  names = location.functions.map(name => "{name}")
  var ids = List<Size>()
  for at, name in names {
    invariant @keeps(old self) and @adds_no_samples(old self) and ids.size == at
    invariant every i in 0..at {
      @functions.get(ids[i]) is some(function)
        and function.name == names[i]
        and function.module == module
        and function.kind is :function
    }

    ids.push(@function_id(Function { name, module, kind: :function }))
  }

  :named(ids)
}

fn Resolver.function_id(edit self, function: Function) -> Size {
  proved require function.kind is not :other
  claim @functions.get(result) == function

  id = @function_ids.get_or_insert(function, @functions.size)
  if id == @functions.size { @functions.push(function) }
  proof frames_are_kept(@builder.frames, old @functions, @builder.frames, @functions)
  id
}
