// The text that's printed beside the map.
import codec
import ./dial
import ./earth { Polar }
import ./grid
import ./hop { MinTakeoff }
import ./limit { Limit }
import ./palette { Zone }
import ./receiver { Receiver }
import ./reception { Reception }
import ./setup { Setup }
import ./signal { Hops }
import ./view { View }

table Compass | label: Str | bearing: Int {
  north       | "N"        | 0
  north_east  | "NE"       | 45
  east        | "E"        | 90
  south_east  | "SE"       | 135
  south       | "S"        | 180
  south_west  | "SW"       | 225
  west        | "W"        | 270
  north_west  | "NW"       | 315
}

fn describe_skip(skip_km: Int?) -> Text {
  match skip_km {
    none => "the signal never comes down"
    some(0) => "   0 km (no skip zone)"
    some(km) => "{km} km".pad_start(7)
  }
}

pub fn skip_table(setup: Setup) -> Text {
  var text = "Bearing  Skip distance\n"
  for point in Compass.all {
    skip_km = setup.skip_km(F64(point.bearing))
    text.add("{point.label.pad_end(2)} {point.bearing.zero_pad(3)}   {describe_skip(skip_km)}\n")
  }

  text
}

fn describe_zone(zone: Zone) -> Text {
  match zone {
    :reached(hops) => hops.with_noun("hop", "hops")
    :skip => "skip zone"
    :unreachable => "unreachable"
    :off_globe => "past the antipode"
    :grid => "grid"
    :receiver => "receiver"
  }
}

fn legend_line(zone: Zone) -> Text {
  swatch = palette.swatch(zone)
  hex = codec.hex([swatch.color.red, swatch.color.green, swatch.color.blue])
  "{describe_zone(zone).pad_end(18)} #{hex} {swatch.name}\n"
}

// Gives the map's scale, and the colors that it can have.
pub fn legend(
  view: View,
  max_hops: Hops,
  has_grid: Bool = false,
  has_receivers: Bool = false,
) -> Text {
  var text = "The transmitter is at the center, north is up, and the nearest edge is "
  text.add("{view.range_km} km away.\n")
  for hops in 1..=max_hops { text.add(legend_line(:reached(hops))) }
  text.add(legend_line(:skip))
  text.add(legend_line(:unreachable))
  if has_receivers { text.add(legend_line(:receiver)) }
  if view.passes_antipode() { text.add(legend_line(:off_globe)) }
  if has_grid {
    text.add(legend_line(:grid))
    text.add("The rings are {grid.ring_spacing_km(view.range_km)} km apart.\n")
  }

  text
}

fn describe_place(view: View, place: Polar) -> Text {
  degrees = place.bearing.floor_mod(360.0).round().to_int() else panic("a bearing is finite")
  on_map = match view.pixel_at(place) {
    some(pixel) => "at pixel {pixel.column},{pixel.row}"
    none => "off the map"
  }

  "{place.distance_km.to_fixed(0)} km on bearing {(degrees % 360).zero_pad(3)}, {on_map}"
}

fn describe_reception(reception: Reception) -> Text {
  match reception {
    :heard(hops) => "Heard by {hops.with_noun("hop", "hops")}"
    :skip => "Not heard: skip zone"
    :unreachable => "Not heard: unreachable"
  }
}

fn describe_limit(path: Limit?, min_takeoff: MinTakeoff) -> Text {
  limit = path else return "too long"
  remark = if limit.first_ray.is_too_low(min_takeoff) { " (too low)" } else { "" }
  takeoff = limit.first_ray.takeoff_degrees().to_fixed(1)
  "up to {dial.round_down(limit.mhz).printed()} MHz, "
    + "takeoff {takeoff} degrees, limited by hop {limit.weakest_hop}{remark}"
}

// The lines that say what a place hears, and what it could.
fn describe_paths(setup: Setup, place: Polar) -> Text {
  prospects = reception.prospects(setup, place)
  highest = match prospects.highest_usable {
    some(step) => "{step.printed()} MHz"
    none => "none"
  }

  var text = "  {describe_reception(reception.at(setup, place))}\n"
  text.add("  Highest usable frequency: {highest}\n")
  for i, limit in prospects.limits {
    count = (i + 1).with_noun("hop", "hops")
    text.add("  {count}: {describe_limit(limit, setup.signal.min_takeoff)}\n")
  }

  text
}

// A block for each receiver, after a blank line.
pub fn receiver_blocks(setup: Setup, view: View, receivers: [Receiver]) -> Text {
  var text = ""
  for receiver in receivers {
    place = setup.transmitter.path_to(receiver.site())
    text.add("\nTo {receiver}: {describe_place(view, place)}\n")
    text.add(describe_paths(setup, place))
  }

  text
}

test "the legend lists black only if the map's corners pass the antipode" {
  expect legend(View { width: 800, height: 800, range_km: 15_000 }, 1).ends_with("#000000 black\n")
  expect not legend(View { width: 800, height: 800, range_km: 14_000 }, 1).contains("black")
}

test "each of the twelve counts keeps its color" {
  expected = """
    1 hop              #fad750 yellow
    2 hops             #78c864 green
    3 hops             #28a0a0 teal
    4 hops             #3c6ec8 blue
    5 hops             #875ac8 violet
    6 hops             #cd64be magenta
    7 hops             #fff3be pale yellow
    8 hops             #c3ebb9 pale green
    9 hops             #96dcdc pale teal
    10 hops            #a5bef0 pale blue
    11 hops            #cdb4f0 pale violet
    12 hops            #f5c8e1 pale pink
    skip zone          #be3237 red
    unreachable        #2a2f3e dark gray

    """
  expect legend(View { width: 1, height: 1, range_km: 1 }, 12).cut('\n').1 == expected
}

test "the legend gives this map's own range and ring spacing" {
  text = legend(View { width: 800, height: 600, range_km: 2400 }, 1, has_grid: true)
  expect text.contains(" the nearest edge is 2400 km away.\n")
  expect text.ends_with("The rings are 500 km apart.\n")
}

test "skip distances line up on the right" {
  expect describe_skip(5) == "   5 km" and describe_skip(1127) == "1127 km"
}

test "a distance and a bearing are the nearest whole ones, and no bearing is 360" {
  view = View { width: 1, height: 1, range_km: 1 }
  (bearing, distance_km, text) = each(
    (-0.4, 7.4, "7 km on bearing 000"),
    (-0.6, 7.6, "8 km on bearing 359"),
    (54.6, 20_015.08, "20015 km on bearing 055"),
    (-179.7, 100.0, "100 km on bearing 180"),
  )
  expect describe_place(view, Polar { bearing, distance_km }) == "{text}, off the map"
}

test "a count is too low by its exact angle, and one that's too long says only that" {
  first_ray = hop.Ray { height_km: 300.0, length_km: 3467.74 }
  exact = first_ray.takeoff_degrees()
  expect 1.74 < exact < 1.7401

  limit = Limit { mhz: 22.095, weakest_hop: 1, first_ray }
  line = "up to 22.09 MHz, takeoff 1.7 degrees, limited by hop 1"
  expect describe_limit(limit, each(0.0, 1.72, 1.74, exact)) == line
  expect describe_limit(limit, each(1.7401, 90.0)) == "{line} (too low)"
  expect describe_limit(none, 90.0) == "too long"
}
