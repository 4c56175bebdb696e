// What the resolver's frames, sites and origins stand for.
part of profile

spec fn Resolver.counts(self, query: Query, frame: Int) -> Bool {
  frame_counts(@builder.frames, @functions, query, frame)
}

spec fn Resolver.counts_below(self, query: Query, caller: Size?) -> Bool {
  caller_counts(@builder.frames, @functions, query, caller)
}

spec fn Resolver.has_frame(self, frame: Size?) -> Bool { (frame else -1) < @builder.frames.size }

// Frames and functions are only added, and the earlier frames stand for what they did.
spec fn Resolver.keeps(self, earlier: Resolver) -> Bool {
  identical(@recording, earlier.recording)
    and earlier.functions.is_prefix_of(@functions)
    and (every unknown, _ in earlier.unknown { @unknown.has(unknown) })
    and earlier.builder.frames.size <= @builder.frames.size
    and every query: Query {
      every at in 0..earlier.builder.frames.size { @counts(query, at) == earlier.counts(query, at) }
    }
}

spec fn Resolver.is_origin_of(self, origin: Origin, task_id: Int?) -> Bool {
  @has_frame(origin.top.frame)
    and (every unknown: UnknownAddress {
      if launch_has(@recording, task_id, unknown) { @unknown.has(unknown) }
    })
    and every query: Query {
      @counts_below(query, origin.top.frame) == launch_counts(@recording, task_id, query)
    }
}

spec fn Resolver.is_site_of(self, site: Site, address: Address, is_return_address: Bool) -> Bool {
  ids = ids_at(site)
  not ids.is_empty() and (every id in ids { id < @functions.size }) and every query: Query {
    ids_count(ids, @functions, query)
      == address_counts(@recording.modules, address, is_return_address, query)
  }
}

// An unknown address is listed, under the module and offset that its site has.
spec fn Resolver.lists(self, site: Site, address: Address, is_return_address: Bool) -> Bool {
  (if site is :unknown(_, listed) { @unknown.has(listed) }) and every unknown: UnknownAddress {
    is_unknown(@recording.modules, address, is_return_address, unknown)
      == (site is :unknown(_, listed) and listed == unknown)
  }
}

spec fn Resolver.stopped_at(self, unknown: UnknownAddress) -> Int { @unknown.get(unknown) else 0 }

spec fn Resolver.adds_no_samples(self, earlier: Resolver) -> Bool {
  every unknown: UnknownAddress { @stopped_at(unknown) == earlier.stopped_at(unknown) }
}

spec fn ids_at(site: Site) -> [Size] {
  match site {
    :unknown(id, _) => [id]
    :named(ids) => ids
  }
}

spec fn ids_count(ids: [Size], functions: [Function], query: Query) -> Bool {
  any at in 0..ids.size {
    functions.get(ids[at]) == query.function and (query.is_inclusive or at == ids.size - 1)
  }
}

proof fn frames_are_kept(
  frames: [Frame],
  functions: [Function],
  more_frames: [Frame],
  more_functions: [Function],
) {
  require frames.is_prefix_of(more_frames), functions.is_prefix_of(more_functions)
  require every frame in frames { frame.function < functions.size }
  claim every query: Query {
    every at in 0..frames.size {
      frame_counts(more_frames, more_functions, query, at)
        == frame_counts(frames, functions, query, at)
    }
  }
}

proof fn one_launch_back(recording: Recording, task_id: Int?, query: Query) {
  claim launch_counts(recording, task_id, query)
    == (task_with(recording.tasks, task_id) is some(task)
      and (callers_count(recording.modules, task.stack, query)
        or launch_counts(recording, task.parent, query)))

  task = task_with(recording.tasks, task_id) else return
  launch_is_found(recording, task_id, query, Steps { count: 0 })
  prove every steps: Steps {
    if task_behind(recording.tasks, task.parent, steps.count) is some(found)
        and callers_count(recording.modules, found.stack, query) {
      launch_counts(recording, task_id, query)
    }
  } by {
    launch_is_found(recording, task_id, query, Steps { count: max(steps.count, 0) + 1 })
  }

  prove every steps: Steps {
    if steps.count > 0
        and task_behind(recording.tasks, task_id, steps.count) is some(found)
        and callers_count(recording.modules, found.stack, query) {
      launch_counts(recording, task.parent, query)
    }
  } by {
    launch_is_found(recording, task.parent, query, Steps { count: steps.count - 1 })
  }
}

proof fn launch_is_found(recording: Recording, task_id: Int?, query: Query, steps: Steps) {
  claim if task_behind(recording.tasks, task_id, steps.count) is some(task)
      and callers_count(recording.modules, task.stack, query) {
    launch_counts(recording, task_id, query)
  }
}

proof fn unknown_one_launch_back(recording: Recording, task_id: Int?, unknown: UnknownAddress) {
  require launch_has(recording, task_id, unknown)
  claim task_with(recording.tasks, task_id) is some(task)
    and (returns_to(recording.modules, task.stack, unknown)
      or launch_has(recording, task.parent, unknown))
}

proof fn tallies_are_samples(
  recording: Recording,
  frames: [Frame],
  functions: [Function],
  tallies: [Tally],
  query: Query,
) {
  require tallies.size == recording.samples.size
  require every at, sample in recording.samples {
    tallies[at].count == sample.count
      and frame_counts(frames, functions, query, tallies[at].frame)
        == sample_counts(recording, sample, query)
  }

  claim tallied(frames, functions, query, tallies) == recorded_samples(recording, query)
}
