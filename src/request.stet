// What --keep asks of one recording's graph.
import ./fold { least_room }
import ./function { Function }
import ./layout { Limits }
import ./names { named_functions }
import ./profile { Profile }

// `kept` has the functions that are never folded.
pub data Request { kept: Set<Function> }

pub fn Request.of(profile: Profile, limits: Limits) -> Request {
  Request { kept: named_functions(profile.functions, limits.keep) }
}

// The smallest node limit that the graph can meet.
pub fn Request.least_nodes(self, profile: Profile) -> Int { least_room(profile, @kept) }
