// The page's state: the region, and the oval's place in it. Every figure is derived from those two.
import ./rules/grid { Spot }
import ./rules/oval { Lander }
import ./rules/placement { Placement, Plan }
import ./rules/risk as risks { touchdowns }
import ./world/region { Region, invent_region }

pub var region = invent_region(1)
pub var plan = first_plan(@region)

pub live placement = @plan.placement
pub live under = touchdowns(@region.terrain, @placement)
pub live risk = risks.risk(@under)

// The oval starts out between the canyon and the basin.
fn first_plan(place: Region) -> Plan {
  x = (0.5 * (place.landscape.canyon.x + place.landscape.basin.center.x)).to_int_clamped(0, 239)
  heading = place.corridor.middle()
  Plan(place.corridor, Placement { lander: :guided, aim: Spot { x, y: 64 }, heading })
}

pub fn place(wanted: Placement) { @plan = Plan(@region.corridor, wanted) }

pub fn aim_at(spot: Spot) { @plan = @plan.aimed_at(spot) }

pub fn turn_to(degrees: Int) { @plan = @plan.turned_to(degrees) }

pub fn choose_lander(lander: Lander) { @plan = @plan.flown_by(lander) }
