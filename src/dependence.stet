// Finds the callers on which a node's behavior depends most.
//
// A graph keeps only a node's average behavior, so a viewer has to assume that average for every
// caller. The samples that this puts in the wrong callee are "misplaced".
import ./contexts { Context }

// A chain of calling functions, nearest first. A none at its end stands for the start of the stack.
pub type Via = List<Size?>

// Of the `samples` that reached a node by `via`, `actual` were in `callee` (or in the node's own
// code, if that's none), where its average implies `implied`, rounded down. That's the largest such
// surplus, and `misplaced` is the sum of them all, rounded up.
pub data Dependence {
  via: Via,
  samples: Int,
  misplaced: Int,
  callee: Size?,
  actual: Int,
  implied: Int,
}

// To report a loss, the most misplaced samples are wanted. To make a copy, the most for each node
// that it may take, which is one for each caller in its chain.
pub type Goal = report | copy_within(room: Int, min_misplaced: Int)

// Callers that differ from the rest by less than a tenth don't get a copy. In a large recording,
// chance alone misplaces many samples, but only a small share of them.
const min_difference_ratio = 10

// How far back a chain of callers is followed through recursion.
pub const callers_always_followed = 64

// `strongest` is none if nothing meets the goal. A chain that's too long to follow can't do better
// than both that and `most_hidden` misplaced samples.
pub data Search { strongest: Dependence?, most_hidden: Int }

// `members` are the contexts that one node stands for.
pub fn search_callers(contexts: [Context], members: [Size], goal: Goal) -> Search {
  average = Behavior.of(contexts, members)
  walkers = members.map(member => {
    context = contexts[member]
    var surplus: i128 = 0
    for outcome in context.outcomes {
      surplus += average.surplus(outcome.callee, outcome.samples, context.samples)
    }

    Walker { member, next: context.caller, surplus }
  })

  // Each round looks one caller further back, so the shortest of equal chains is found first.
  var best: Dependence? = none, groups: List<Group> = [Group { via: [], walkers }]
  var most_hidden = 0
  loop {
    // No part of a group can misplace more than its members do one by one.
    groups.retain(group => {
      if not group.can_split() { return false }
      most = average.to_samples(group.surplus())
      if group.is_at_limit() {
        most_hidden = max(most_hidden, most)
        return false
      }

      goal.is_improved(most, group.via.size + 1, best)
    })

    if groups.is_empty() { return Search { strongest: best, most_hidden } }

    for group in replace(edit groups, []) {
      parts = group.split_by_caller(contexts)
      if parts.size > 1 {
        for part in parts {
          found =
            average.compare(Behavior.of(contexts, part.members()), part.via, goal) else continue
          if goal.is_improved(found.misplaced, found.via.size, best) or found.is_rarer_twin(best) {
            best = found
          }
        }
      }

      groups.append(parts)
    }
  }
}

// Would a chain of `length` callers that misplaces this many samples be better than `best`?
fn Goal.is_improved(self, misplaced: Int, length: Int, best: Dependence?) -> Bool {
  match self {
    :report => misplaced > (best?.misplaced else 0)
    :copy_within(room, min_misplaced) => {
      length <= room and misplaced >= min_misplaced and gains_more_per_node(misplaced, length, best)
    }
  }
}

pub fn gains_more_per_node(misplaced: Int, length: Int, rival: Dependence?) -> Bool {
  other = rival else return misplaced > 0
  i128(misplaced) * i128(other.via.size) > i128(other.misplaced) * i128(length)
}

// Two callers that split a node between them misplace as much as each other. The rarer one is the
// exception that's worth naming.
fn Dependence.is_rarer_twin(self, rival: Dependence?) -> Bool {
  other = rival else return false
  @misplaced == other.misplaced and @via.size == other.via.size and @samples < other.samples
}

// One of the node's contexts, and the next of its callers that the search will look at.
data Walker { member: Size, next: Size?, surplus: i128 }

// The node's contexts whose callers begin with `via`.
data Group { via: Via, walkers: List<Walker> }

fn Group.members(self) -> List<Size> { @walkers.map(walker => walker.member) }

fn Group.surplus(self) -> i128 { @walkers.sum(walker => walker.surplus) }

fn Group.can_split(self) -> Bool { @walkers.size > 1 and @via.last() is not some(none) }

// A long chain isn't followed once it repeats a caller, or recursion could make it as long as the
// recording, and the search quadratic.
fn Group.is_at_limit(self) -> Bool {
  furthest = @via.last() else return false
  @via.size >= callers_always_followed and @via.count(caller => caller == furthest) > 1
}

fn Group.split_by_caller(self, contexts: [Context]) -> List<Group> {
  var parts = Map<Size?, List<Walker>>()
  for walker in @walkers {
    caller = walker.next.map(at => contexts[at].function)
    next = if walker.next is some(at) { contexts[at].caller } else { none }
    parts.get_or_insert(caller, []).push(Walker { ..walker, next })
  }

  parts.keys()
    .sorted_by(caller => caller else -1)
    .map(caller => Group { via: @via + [caller], walkers: replace(edit parts[caller], []) })
}

// The outcomes of several contexts, added up.
type Behavior { samples: Int = 0, by_callee: Map<Size?, Int> = Map() }

fn Behavior.of(contexts: [Context], members: [Size]) -> Behavior {
  var behavior = Behavior {}
  for member in members {
    behavior.samples += contexts[member].samples
    for outcome in contexts[member].outcomes {
      behavior.by_callee.get_or_insert(outcome.callee, 0) += outcome.samples
    }
  }

  behavior
}

// How far `actual` out of `samples` is above this average. To keep it exact, the result is in units
// of 1 / @samples of a sample.
fn Behavior.surplus(self, callee: Size?, actual: Int, samples: Int) -> i128 {
  max(i128(actual) * i128(@samples) - i128(samples) * i128(@by_callee[callee]), 0)
}

// Rounds up, so that no loss is too small to be reported.
fn Behavior.to_samples(self, surplus: i128) -> Int {
  Int((surplus + i128(@samples) - 1) / i128(@samples))
}

// Returns none if the part behaves as this average does, or too nearly so for the goal.
fn Behavior.compare(self, part: Behavior, via: Via, goal: Goal) -> Dependence? {
  surpluses =
    part.by_callee.map((callee, actual) => (callee, @surplus(callee, actual, part.samples)))
  total = surpluses.sum(((_, surplus)) => surplus)
  if total == 0 { return none }

  // This is what the total would be if the part and the rest had no outcome in common.
  most = i128(part.samples) * i128(@samples - part.samples)
  if goal is not :report and total <= (most - 1) / min_difference_ratio { return none }

  (callee, _) = surpluses.min_by(((callee, surplus)) => (-surplus, callee else -1))
    else panic("a misplaced sample is somewhere")
  implied = part.samples.mul_div(@by_callee[callee], @samples, :floor)
    else panic("a share is at most the total")
  Dependence {
    via,
    samples: part.samples,
    misplaced: @to_samples(total),
    callee,
    actual: part.by_callee[callee],
    implied,
  }
}
