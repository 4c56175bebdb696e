// The whole conversion, from a recording to its graph.
import ./call_tree { absent_has_none }
import ./function { UnknownAddress }
import ./graph { Graph, goes_by_caller, listed_samples, lists_mixing }
import ./layout { Layout }
import ./meaning { Query, is_function_of, is_sampled, recorded_samples, samples_stopped_at }
import ./profile { Profile }
import ./recording { Recording }
import ./request { Request }
import ./settings { Settings }

pub fn convert(recording: Recording, settings: Settings) -> Graph {
  claim if succeeds { result.nodes.size <= settings.max_nodes }

  // However large the recording is, the node limit also bounds the size of the losses.
  claim if succeeds {
    result.lost.size <= 2 * settings.max_nodes and every loss in result.lost { loss.via.size <= 64 }
  }

  claim if succeeds {
    result.samples == recording.samples.sum(sample => sample.count)
  }

  claim if succeeds {
    every node in result.nodes { node.own <= node.inclusive <= result.samples }
  }

  claim if succeeds {
    result.nodes.sum(node => node.own) == recording.samples.sum(sample => sample.count)
  }

  // A function's nodes add up to just the samples that the recording has for it, own or inclusive.
  // That holds for each function that has a node or is named, and for every module's unknown code.
  // So a function that's named has none of its samples in [other].
  claim if succeeds {
    every query: Query {
      if result.shows(query.function)
          or settings.names(query.function)
          or query.function.kind is :unknown {
        result.samples_for(query) == recorded_samples(recording, query)
      }
    }
  }

  // A split function's copy has all the calls by the caller in its `via`, and no others.
  claim if succeeds {
    every call in result.calls { goes_by_caller(result.nodes, call) }
  }

  // Wherever the graph's calls mix a function's copies again, it says so.
  claim if succeeds { lists_mixing(result.mixed, result.nodes, result.calls) }

  // A folded module's function only has a node if --keep or --split calls for it.
  claim if succeeds {
    every node in result.nodes {
      if is_function_of(node.function(), settings.fold) {
        settings.names(node.function()) or result.has_copy_for(node)
      }
    }
  }

  // Each unknown address on a sample's stack is listed under its module, with its own samples.
  claim if succeeds {
    every unknown: UnknownAddress {
      if is_sampled(recording, unknown) {
        listed_samples(result.unknown, unknown)
          == samples_stopped_at(recording.modules, recording.samples, unknown)
      }
    }
  }

  graph_of(Profile.of(recording), settings)
}

fn graph_of(profile: Profile, settings: Settings) -> Graph {
  claim fails == (settings.max_nodes < Request.of(profile, settings).least_nodes(profile))
  claim if succeeds {
    result.lost.size <= 2 * settings.max_nodes and every loss in result.lost { loss.via.size <= 64 }
  }

  claim if succeeds {
    every call in result.calls { goes_by_caller(result.nodes, call) }
  }

  claim if succeeds { lists_mixing(result.mixed, result.nodes, result.calls) }
  claim if succeeds {
    every node in result.nodes {
      if is_function_of(node.function(), settings.fold) {
        settings.names(node.function()) or result.has_copy_for(node)
      }
    }
  }

  claim if succeeds {
    every function in profile.functions {
      if function.kind is :unknown or settings.names(function) {
        any node in result.nodes { node.stands_for(function) }
      }
    }
  }

  claim if succeeds {
    every query: Query {
      if result.shows(query.function)
          or settings.names(query.function)
          or query.function.kind is :unknown {
        result.samples_for(query) == profile.tree.samples_for(profile.functions, query)
      }
    }
  }

  claim if succeeds {
    every unknown: UnknownAddress {
      listed_samples(result.unknown, unknown) == profile.unknown.get(unknown)
    }
  }

  // A named function that wasn't sampled has no node, and no samples for one to hold.
  prove every query: Query {
    profile.functions.has(query.function) or profile.tree.samples_for(profile.functions, query) == 0
  } by {
    absent_has_none(profile.tree, profile.functions, query)
  }

  Graph.of(profile, Layout.of(profile, settings), settings)
}
