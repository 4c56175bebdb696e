// The whole conversion, from a recording to its graph.
import ./fold { fold, least_room }
import ./graph { Graph }
import ./profile { Profile }
import ./recording { Invalid, Recording }

pub type NodeLimit = Int where it >= 1
pub type Percent = Decimal(3) where 0 <= it <= 100

pub data Limits { max_nodes: NodeLimit, min_percent: Percent }

pub fn convert(recording: Recording, limits: Limits) -> Graph {
  claim if succeeds { result.nodes.size <= limits.max_nodes }
  claim if succeeds {
    result.nodes.sum(node => node.own) == recording.samples.sum(sample => sample.count)
  }

  profile = Profile.of(recording)
  needed = least_room(profile)
  if limits.max_nodes < needed {
    fail Invalid { reason: "its unknown addresses can't stay visible in under {needed} nodes" }
  }

  min_samples = share_of(profile.tree.total(), limits.min_percent)
  Graph.of(profile, fold(profile, limits.max_nodes, min_samples))
}

// The fewest samples that make up this share of the total.
fn share_of(total: Int, percent: Percent) -> Int {
  total.mul_div(percent.units, 100_000, :ceiling) else panic("a share is at most the total")
}
