import ./grid { Spot }
import ./placement { Corridor }
import ./sketches { patchwork, sketch }

fn plan_at(x: Int, y: Int) -> Plan {
  Plan(
    Corridor { first: 80, last: 100 },
    Placement { lander: :precision, aim: Spot { x, y }, heading: 90 },
  )
}

test "steps lead off a strip of unsurveyed ground, and then stop" {
  terrain = sketch(List.filled_by(60, y => (if y == 28 { "?" } else { "." }).repeat(60)))
  var plan = plan_at(30, 30)
  while safer_step(terrain, plan) is some(next) { plan = next }
  expect risk_of(terrain, plan) == 0 and plan.placement.aim.y > 36
  expect plan.placement.lander == :precision and plan.corridor == plan_at(0, 0).corridor
}

test "there's no step where everything is as bad" {
  expect safer_step(patchwork(60, [:boulders]), plan_at(30, 30)) is none
}

test "the slide only stops where no neighboring cell and no slight turn is safer" {
  (x, y) = each((25, 25), (34, 22), (20, 38), (40, 40))
  terrain = sketch(List.filled_by(60, row => {
    List
      .filled_by(60, column => if (column * column + 3 * row * row) % 47 < 5 { "o" } else { "." })
      .join("")
  }))

  var plan = plan_at(x, y)
  while safer_step(terrain, plan) is some(next) { plan = next }

  Placement { aim, heading, .. } = plan.placement
  lowest = risk_of(terrain, plan)
  expect lowest < risk_of(terrain, plan_at(x, y))
  for turn in [-2, 2] {
    expect risk_of(terrain, plan.turned_to(heading + turn)) >= lowest
  }

  for south in -1..=1 {
    for east in -1..=1 {
      expect risk_of(terrain, plan.aimed_at(aim.plus(east, south))) >= lowest
    }
  }
}
