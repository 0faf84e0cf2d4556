// The page's address holds the region, the placement, the two settings and the unticked targets, so
// a reload or a shared link brings back the same figures. Whatever is missing from an address, or
// can't be read, is left as it would start.
import router
import ./rules/ceiling_text { read_ceiling, write_ceiling }
import ./rules/fit { Ceiling }
import ./rules/grid { Spot }
import ./rules/off_aim { AimError }
import ./rules/oval { Lander }
import ./rules/placement { Placement, Plan }
import ./world/region { RegionNumber, Science }

fn number_in(name: Str) -> Int? { (try router.query(name)).to_int() }

pub fn linked_region() -> RegionNumber { RegionNumber.of(number_in("region") else 1) else 1 }

pub fn linked_plan(usual: Plan) -> Plan {
  start = usual.placement
  usual.flown_by(Lander.from_name(router.query("lander") else "") else start.lander)
    .aimed_at(Spot { x: number_in("x") else start.aim.x, y: number_in("y") else start.aim.y })
    .turned_to(number_in("heading") else start.heading)
}

pub fn linked_aim_error() -> AimError? { AimError.of(try number_in("error")) }

pub fn linked_ceiling() -> Ceiling? { read_ceiling(try router.query("ceiling")) }

pub fn linked_left_out() -> List<Science> {
  (router.query("skip") else "").split('-').list().filter_map(name => Science.from_name(name))
}

pub fn write_address(
  region: RegionNumber,
  placement: Placement,
  error: AimError,
  ceiling: Ceiling,
  left_out: [Science],
) {
  Placement { lander, aim, heading } = placement
  skip = left_out.map(science => science.name).join("-")
  percent = write_ceiling(ceiling)
  router.replace(
    "?region={region}&lander={lander.name}&x={aim.x}&y={aim.y}&heading={heading}&error={error}&ceiling={percent}&skip={skip}"
  )
}
