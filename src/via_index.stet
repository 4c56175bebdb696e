// Finds a function's variants by their `via`, in time that doesn't depend on how many there are.

// Each function has a tree of places, in which a caller leads from one to the next. A function's
// root, like its original, is at the function's own position.
pub type ViaIndex { places: List<Place>, next: Map<(Size, Size?), Size> = Map() }

data Place { variant: Size? = none, is_tried: Bool = false }

pub fn ViaIndex.new(function_count: Size) -> ViaIndex {
  ViaIndex { places: List.filled_by(function_count, function => Place { variant: function }) }
}

pub fn ViaIndex.add(edit self, function: Size, via: [Size?], variant: Size) {
  place = @place_of(function, via)
  @places[place].variant = variant
}

// Returns false if it was marked already.
pub fn ViaIndex.mark_tried(edit self, function: Size, via: [Size?]) -> Bool {
  place = @place_of(function, via)
  not replace(edit @places[place].is_tried, true)
}

// The function's variant whose `via` is the longest start of this one.
pub fn ViaIndex.longest_match(self, function: Size, via: [Size?]) -> Size {
  var place = function, found = function
  for caller in via {
    place = @next.get((place, caller)) else break
    found = @places[place].variant else found
  }

  found
}

// Adds the place if it's new.
fn ViaIndex.place_of(edit self, function: Size, via: [Size?]) -> Size {
  var place = function
  for caller in via {
    place = @next.get_or_insert((place, caller), @places.size)
    if place == @places.size { @places.push(Place {}) }
  }

  place
}
