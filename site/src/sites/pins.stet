// The pinned sites, which are saved in the browser, and how they compare.
import storage
import widgets/toasts
import ../planner
import ../rules/pinboard { Pin, PinNumber, Pinboard, count_left_out, max_pins, read_pinboard }
import ../rules/placement { Placement, Plan }
import ../rules/verdict
import ./figures { Site }

pub data PinnedSite { key number: PinNumber, site: Site }

const storage_key = "landing-ellipse-pins"

live board = storage.slot(storage_key, Pinboard(), from_text: read_pinboard)
pub live are_unreadable = @board.is_unreadable

// This reads the same text as the board, so it goes back to zero when any tab saves.
live left_out = storage.slot(storage_key, 0, from_text: count_left_out)
pub live are_some_left_out = @left_out.value > 0

live pins_here = @board.value.pins.filter(pin => pin.region == planner.region.number)
live placements = @pins_here.map(placement_of)
live assessed = planner.assess(@placements)

pub live sites = @pins_here
  .map(pin => PinnedSite { number: pin.number, site: @assessed.site_at(placement_of(pin)) })
  .sorted_by(pin => pin.number)

// The number of the site that the oval is on.
pub live current = @sites.first_where(pin => pin.site.placement == planner.placement)?.number

// What's saved may have been edited, so it goes through the corridor like any other placement.
fn placement_of(pin: Pin) -> Placement { Plan(planner.region.corridor, pin.placement).placement }

// The safest of the sites that beat this one.
pub fn beaten_by(site: Site) -> PinNumber? {
  @sites[try verdict.beaten_by(site.score, @sites.map(pin => pin.site.score))].number
}

pub fn pin_current() {
  if @current is not none { return }

  if add(planner.region.number, planner.placement, 1) is some(number) {
    toasts.show("Site {number} is in the comparison below.", duration: 3s)
  } else {
    toasts.show("A region holds {max_pins} pins. Remove one to make room.", kind: :warning)
  }
}

pub fn pin_all(wanted: [Placement]) {
  region = planner.region.number
  unpinned = wanted.filter(placement => not @placements.has(placement))
  match @board.change(it => it.add_all(region, unpinned)) {
    some(0) => toasts.show("They're all pinned already.", duration: 3s)
    some(added) => toasts.show(
      "Pinned {added.with_noun("site", "sites")} in the comparison below.",
      duration: 3s,
    )
    none => toasts.show(
      "There isn't room for them all, so none was pinned. A region holds {max_pins} pins.",
      kind: :warning,
    )
  }
}

fn add(region: Int, placement: Placement, wanted: PinNumber) -> PinNumber? {
  @board.change(it => it.add(region, placement, wanted: wanted))
}

pub action remove(number: PinNumber) {
  overlap if running

  pin = copy (@pins_here.first_where(it => it.number == number) else return)
  @board.change(it => it.remove(pin))
  if not await toasts.show_with_button("Removed site {number}.", "Undo") { return }

  // The region may have filled up meanwhile. This is the pin's only copy, so the offer stays.
  while add(pin.region, pin.placement, pin.number) is none {
    no_room = "Region {pin.region} is full. Remove another pin to get the old site {number} back."
    if not await toasts.show_with_button(no_room, "Undo", kind: :warning, duration: 0s) { return }
  }
}
