// The text that's printed beside the map.
import ./earth { Site }
import ./signal { Signal }

table Compass | label: Str | bearing: Int {
  north       | "N"        | 0
  north_east  | "NE"       | 45
  east        | "E"        | 90
  south_east  | "SE"       | 135
  south       | "S"        | 180
  south_west  | "SW"       | 225
  west        | "W"        | 270
  north_west  | "NW"       | 315
}

fn describe_skip(skip_km: Int?) -> Text {
  match skip_km {
    none => "the signal never comes down"
    some(0) => "   0 km (no skip zone)"
    some(km) => "{km} km".pad_start(7)
  }
}

pub fn skip_table(signal: Signal, transmitter: Site) -> Text {
  var text = "Bearing  Skip distance\n"
  for point in Compass.all {
    skip_km = signal.skip_km(transmitter.route(F64(point.bearing)))
    text.add("{point.label.pad_end(2)} {point.bearing.zero_pad(3)}   {describe_skip(skip_km)}\n")
  }

  text
}
