// A station that's listening, and how its place is written.
import ./earth { Latitude, Longitude, Site }

pub data Receiver { as_typed: Text, latitude: Latitude, longitude: Longitude }

pub fn Receiver.site(self) -> Site { Site(@latitude, @longitude) }

pub Receiver is Shown {
  fn text(self) -> Text { @as_typed }
}

pub Receiver is FromText {
  misfit = "must be LAT,LON from -90,-180 to 90,180, or a locator like IO91 or IO91wm"

  fn read(text: Str) -> Receiver? {
    (latitude, longitude) = try (parse_coordinates(text) else parse_locator(text))
    Receiver {
      as_typed: text,
      latitude: try Latitude.of(latitude),
      longitude: try Longitude.of(longitude),
    }
  }
}

fn parse_coordinates(text: Str) -> (F64, F64)? {
  (latitude, some(longitude)) = text.cut(',') else return none
  (try latitude.to_float(), try longitude.to_float())
}

// Returns the latitude and longitude of the center of a Maidenhead square. The longitude's
// characters alternate with the latitude's, and its steps are twice as large.
fn parse_locator(text: Str) -> (F64, F64)? {
  match text.bytes.lower_ascii()[..] {
    [a, b, c, d] => (try locator_degrees(b, d, none), 2.0 * (try locator_degrees(a, c, none)))
    [a, b, c, d, e, f] => (try locator_degrees(b, d, f), 2.0 * (try locator_degrees(a, c, e)))
    else => none
  }
}

// From -90, a field is ten degrees, a square is one and a subsquare is a 24th.
fn locator_degrees(field: u8, square: u8, subsquare: u8?) -> F64? {
  if field is not 'a'..='r' or square is not '0'..='9' { return none }
  edge = F64(10 * Int(field - 'a') + Int(square - '0') - 90)
  letter = subsquare else return edge + 0.5
  if letter is not 'a'..='x' { return none }
  edge + (F64(letter - 'a') + 0.5) / 24.0
}
