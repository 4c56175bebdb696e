// Keeps the best copy that could be taken from each variant, and gives out the best of those.
import ./dependence { Dependence, Via, gains_more_per_node }

// An offer stays in the heap when it's replaced, and is then known by its old version.
pub type CopyQueue { offers: Heap<Offer> = Heap(), versions: Map<Size, Int> = Map() }

data Offer { variant: Size, version: Int, gain: Dependence }

pub fn CopyQueue.new() -> CopyQueue { CopyQueue {} }

// Replaces the copy that the variant at this position offers, or with none, withdraws it.
pub fn CopyQueue.set(edit self, variant: Size, gain: Dependence?) {
  @versions.increment(variant)
  if gain is some(found) {
    @offers.push(Offer { variant, version: @versions[variant], gain: found }, comes_before)
  }
}

// Returns the variant's position, and the callers that the copy is for.
pub fn CopyQueue.take_best(edit self) -> (Size, Via)? {
  while @offers.pop(comes_before) is some(offer) {
    if offer.version == @versions[offer.variant] { return (offer.variant, offer.gain.via) }
  }

  none
}

// Ties go to the older variant.
fn comes_before(offer: Offer, rival: Offer) -> Bool {
  offer.gains_more(rival) or (offer.variant < rival.variant and not rival.gains_more(offer))
}

fn Offer.gains_more(self, rival: Offer) -> Bool {
  gains_more_per_node(@gain.misplaced, @gain.via.size, rival.gain)
}
