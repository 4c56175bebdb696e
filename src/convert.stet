// The whole conversion, from a recording to its graph.
import ./graph { Graph }
import ./layout { Layout, Limits }
import ./profile { Profile }
import ./recording { Recording }

pub fn convert(recording: Recording, limits: Limits) -> Graph {
  claim if succeeds { result.nodes.size <= limits.max_nodes }
  claim if succeeds {
    result.nodes.sum(node => node.own) == recording.samples.sum(sample => sample.count)
  }

  profile = Profile.of(recording)
  Graph.of(profile, Layout.of(profile, limits))
}
