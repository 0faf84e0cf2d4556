// The sites that have been pinned. A pin keeps only its placement, so its figures can't go stale.
import json { Json }
import ./placement { Placement }

pub data Pin { region: Int, number: PinNumber, placement: Placement }
pub type PinNumber = Int where 1 <= it <= max_pins

// This many fit on the map and in the comparison for one region.
pub const max_pins = 20

pub type Pinboard { pub readonly pins: List<Pin> = [] }
  // allow(slow-guard): one person pins these by hand, so there are few.
  claim every later in 0..@pins.size {
    every earlier in 0..later { not clash(@pins[earlier], @pins[later]) }
  }

Pin is Json
pub Pinboard is Json { is_saved = true }

pub fn Pinboard.new() -> Pinboard { Pinboard {} }

// A board that can't be read whole is read a pin at a time, so that a damaged one costs no other.
pub fn read_pinboard(text: Str) -> Pinboard? {
  if json.try_decode<Pinboard>(text) is some(whole) { return whole }

  saved = json.parse(text) catch _ { return none }
  var board = Pinboard()
  for item in try saved.at("pins").as_list() {
    _ = board.try_adding(item.decode<Pin>() catch _ { continue })
  }

  board
}

// How many of the saved pins aren't on the board that's read from this text.
pub fn count_left_out(text: Str) -> Int? {
  saved = json.parse(text) catch _ { return none }
  (try saved.at("pins").as_list()).list().size - (try read_pinboard(text)).pins.size
}

// Within a region, no two pins have the same number or the same placement.
fn clash(a: Pin, b: Pin) -> Bool {
  a.region == b.region and (a.number == b.number or a.placement == b.placement)
}

// This says what the board's claim means without `clash`, which the code relies on too.
pub proof fn pins_differ(board: Pinboard, earlier: Int, later: Int) {
  require 0 <= earlier < later < board.pins.size

  spec (a, b) = (board.pins[earlier], board.pins[later])
  claim if a.region == b.region { a.number != b.number and a.placement != b.placement }
}

pub fn Pinboard.number_of(self, region: Int, placement: Placement) -> PinNumber? {
  @pins.first_where(pin => pin.region == region and pin.placement == placement)?.number
}

// Returns the placement's number, or none if the region is full. A new pin gets the wanted number
// if that's free, and otherwise the lowest that is.
pub fn Pinboard.add(
  edit self,
  region: Int,
  placement: Placement,
  wanted: PinNumber = 1,
) -> PinNumber? {
  claim if result is some(number) { @pins.has(Pin { region, number, placement }) }
  claim every pin in old @pins { @pins.has(pin) }

  spec was_pinned = any pin in old @pins { pin.region == region and pin.placement == placement }
  claim (result is none)
    == (not was_pinned and every number: PinNumber { is_taken(old @pins, region, number) })
  claim if result is some(number) and not was_pinned {
    @pins == old @pins + [Pin { region, number, placement }]
  } else {
    identical(self, old self)
  }

  claim if result is some(number) and not was_pinned {
    if is_taken(old @pins, region, wanted) {
      every lower in 1..number { is_taken(old @pins, region, lower) }
    } else {
      number == wanted
    }
  }

  if @number_of(region, placement) is some(number) { return number }
  if @try_adding(Pin { region, number: wanted, placement }) { return wanted }
  for number in 1..=max_pins {
    if @try_adding(Pin { region, number, placement }) { return number }
  }

  none
}

// Pins the placements in order, skipping any that's already pinned, and returns how many were new.
// If there isn't room for them all, it pins none.
pub fn Pinboard.add_all(edit self, region: Int, placements: [Placement]) -> Int? {
  claim if result is none { identical(self, old self) }
  claim every pin in old @pins { @pins.has(pin) }
  claim if result is some(added) {
    @pins.size == old @pins.size + added and every placement in placements {
      any pin in @pins { pin.region == region and pin.placement == placement }
    }
  }

  claim every pin in @pins {
    (old @pins).has(pin) or (pin.region == region and placements.has(pin.placement))
  }

  var next = copy self
  for placement in placements { _ = try next.add(region, placement) }

  added = next.pins.size - @pins.size
  @pins = next.pins
  added
}

pub spec fn is_taken(pins: [Pin], region: Int, number: Int) -> Bool {
  any pin in pins { pin.region == region and pin.number == number }
}

fn Pinboard.try_adding(edit self, pin: Pin) -> Bool {
  if @pins.any(other => clash(other, pin)) { return false }
  @pins.push(pin)
  true
}

pub fn Pinboard.remove(edit self, pin: Pin) {
  claim every other: Pin { @pins.has(other) == (other != pin and old @pins.has(other)) }

  if @pins.find(pin) is some(at) { _ = @pins.remove(at) }
}
