// The page's state: the region, the oval's place in it, the targets that matter and the two
// settings. Every figure is derived from those. Nothing here pans the map or scrolls the page, so
// to move the oval and show where it went, use map/viewport.stet.
import ./link
import ./rules/clearance as clearances
import ./rules/fit { Ceiling }
import ./rules/grid { Spot }
import ./rules/hazards { Hazards }
import ./rules/off_aim { AimError, off_aim_risk }
import ./rules/oval { Lander }
import ./rules/placement { Placement, Plan }
import ./rules/risk as risks { PerMille, Touchdown, touchdowns }
import ./rules/score { Score }
import ./rules/stranding { Goal }
import ./rules/typical { Drive, drive }
import ./sites/figures { Site }
import ./world/region { Region, RegionNumber, Science, Target, invent_region }

pub var region = invent_region(link.linked_region())
var chosen = link.linked_plan(first_plan(@region)).placement
var left_out = link.linked_left_out()
pub var aim_error: AimError = link.linked_aim_error() else 300
pub var ceiling: Ceiling = link.linked_ceiling() else 50

// A plan keeps to its own corridor, so that has to be the region's.
pub live plan = Plan(@region.corridor, @chosen)
tested claim @plan.corridor == @region.corridor

pub live placement = @plan.placement
pub live under = touchdowns(@region.terrain, @placement)
pub live risk = risks.risk(@under)
pub live drives = drives_from(@under)
pub live score = score_with(@under, @region.targets, @drives)
live off_aim = off_aim_of(@placement)
pub live site = Site { placement: @placement, score: @score, off_aim: @off_aim }
pub live clearance = clearances.clearance(@region.terrain, @placement.aim)

live hazards = Hazards(@region.terrain)

// The figures of other placements than the oval's, such as the pins or the candidates.
pub helper assess(placements: [Placement]) {
  // These are kept apart, since a tick changes only the first, and the aim error only the second.
  live scores = Map.of(placements, it => (it, score_of(it)))
  live off_aim_risks = Map.of(placements, it => (it, off_aim_of(it)))

  pub fn site_at(placement: Placement) -> Site {
    Site {
      placement,
      score: @scores.get(placement) else panic("this placement wasn't assessed"),
      off_aim: @off_aim_risks.get(placement) else panic("this placement wasn't assessed"),
    }
  }
}

fn off_aim_of(other: Placement) -> PerMille { off_aim_risk(@hazards, other, @aim_error) }

fn score_of(other: Placement) -> Score {
  cells = touchdowns(@region.terrain, other)
  score_with(cells, @region.targets, drives_from(cells))
}

fn drives_from(cells: [Touchdown]) -> List<Drive> {
  @region.targets.map(target => drive(cells, target.distances))
}

fn score_with(cells: [Touchdown], targets: [Target], all_drives: [Drive]) -> Score {
  var goals = List<Goal>()
  for i, target in targets {
    if is_wanted(target.science) {
      goals.push(Goal { distances: target.distances, typical_drive: all_drives[i].median() })
    }
  }

  Score(cells, goals)
}

pub fn is_wanted(science: Science) -> Bool { not @left_out.has(science) }

pub fn want(science: Science, is_ticked: Bool) {
  @left_out.retain(other => other != science)
  if not is_ticked { @left_out.push(science) }
}

pub fn set_aim_error(meters: AimError) { @aim_error = meters }

pub fn set_ceiling(chance: Ceiling) { @ceiling = chance }

// The oval starts out between the canyon and the basin.
fn first_plan(place: Region) -> Plan {
  x = (0.5 * (place.landscape.canyon.x + place.landscape.basin.center.x)).to_int_clamped(0, 239)
  heading = place.corridor.middle()
  Plan(place.corridor, Placement { lander: :guided, aim: Spot { x, y: 64 }, heading })
}

// A browser limits how often the address may change, so this waits for the oval to rest.
task keep_address {
  restart on @region.number, @placement, @aim_error, @ceiling, @left_out

  await sleep(200ms)
  write_address()
}

pub fn write_address() {
  link.write_address(@region.number, @placement, @aim_error, @ceiling, @left_out)
}

pub fn open_region(number: RegionNumber) {
  lander = @placement.lander
  @region = invent_region(number)
  place(first_plan(@region).flown_by(lander).placement)
}

pub fn place(wanted: Placement) { @chosen = wanted }

pub fn aim_at(spot: Spot) { @chosen = @plan.aimed_at(spot).placement }

pub fn turn_to(degrees: Int) { @chosen = @plan.turned_to(degrees).placement }

pub fn choose_lander(lander: Lander) { @chosen = @plan.flown_by(lander).placement }
