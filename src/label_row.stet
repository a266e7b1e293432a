// Fits labels into one row in their order, by moving them sideways.

// A bare label can only start at one of `bare_starts`, which has the best first. One that gives its
// place is wider, and can go anywhere, but would rather be centered on `column`.
pub data Request { column: Int, bare_starts: List<Int>, bare_width: Size, placed_width: Size }

pub data Slot { start: Int, end: Int, gives_place: Bool }

spec fn Slot.suits(self, request: Request) -> Bool {
  if @gives_place { return @end - @start == request.placed_width }
  @end - @start == request.bare_width and request.bare_starts.has(@start)
}

// Gives each request a slot between the two columns, or returns none if they don't all fit.
pub fn arrange(requests: [Request], from: Int, to: Int) -> List<Slot>? {
  // If there's room for them all with their places, none is left out.
  claim if from + requests.sum(each => each.placed_width + 1) - 1 <= to { result is not none }
  claim if result is some(slots) {
    slots.size == requests.size and every i, slot in slots {
      slot.suits(requests[i]) and from <= slot.start and slot.end <= to
    }
  }

  // They keep their order, and don't touch.
  claim if result is some(slots) {
    every i in 1..slots.size { slots[i - 1].end < slots[i].start }
  }

  first = requests.first() else return []

  // The rest get all the room that the first can spare, and it then takes its pick of what's left.
  var end = from + first.placed_width
  for start in first.bare_starts {
    if start >= from { end = min(end, start + first.bare_width) }
  }

  if end > to { return none }
  var slots = try arrange(requests[1..], end + 1, to)
  slots.insert(
    0,
    best_slot(first, from, if slots.first() is some(next) { next.start - 1 } else { to }),
  )
  slots
}

// There has to be room for it, either bare or with its place.
fn best_slot(request: Request, from: Int, to: Int) -> Slot {
  bare = request.bare_starts.first_where(start => from <= start <= to - request.bare_width)
  if bare is some(start) {
    return Slot { start, end: start + request.bare_width, gives_place: false }
  }

  start = (request.column - request.placed_width / 2).clamp(from, to - request.placed_width)
  Slot { start, end: start + request.placed_width, gives_place: true }
}
