// How the page names things, and writes its figures.
import ./rules/grid { Spot, cell_meters, tenths_of_km }
import ./rules/terrain { Ground }

pub table name_of(ground: Ground) -> Str {
  :steep      => "Steep slope"
  :crater     => "Crater"
  :boulders   => "Boulder field"
  :slope      => "Slope"
  :unsurveyed => "Unsurveyed"
  :safe       => "Safe"
}

fn tenths(count: Int) -> Text { "{count / 10}.{count % 10}" }

pub fn percent(per_mille: Int) -> Text { "{tenths(per_mille)}%" }

pub fn km_figure(meters: Int) -> Text { tenths(tenths_of_km(meters)) }

pub fn km(meters: Int) -> Text { "{km_figure(meters)} km" }

// Places are measured from the map's north-west corner.
pub fn position(spot: Spot) -> Text { "{km(spot.x * cell_meters)} E, {km(spot.y * cell_meters)} S" }

expect percent(0) == "0.0%" and percent(57) == "5.7%" and percent(1000) == "100.0%"
expect km(1049) == "1.0 km" and km(9950) == "10.0 km"
expect position(Spot { x: 123, y: 4 }) == "12.3 km E, 0.4 km S"
