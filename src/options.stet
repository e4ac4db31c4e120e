// The command line. The comments on Options are its --help.
import cli
import ./earth { Latitude, Longitude, Site }
import ./hop { MinTakeoff }
import ./layer { Layer, Lumpiness, Positive }
import ./ppm { Side }
import ./receiver { Receiver }
import ./setup { Setup }
import ./signal { Hops, Signal }
import ./view { Range, View }

// A map's size in pixels, written as 800x600, or as 800 for a square.
pub data MapSize { width: Side, height: Side }

pub MapSize is Shown {
  fn text(self) -> Text { "{@width}x{@height}" }
}

pub MapSize is FromText {
  misfit = "must be like 800 or 800x600, with each side from 1 to 1000000"

  fn read(text: Str) -> MapSize? {
    (width, height) = text.cut('x')
    MapSize { width: try parse_side(width), height: try parse_side(height else width) }
  }
}

fn parse_side(text: Str) -> Side? { Side.of(try text.parse_digits(10)) }

// Maps where a shortwave signal comes down under a patchy F2 layer, and prints its skip distances.
pub data Options {
  latitude: Latitude,  // the transmitter's latitude, negative for south
  longitude: Longitude,  // its longitude, negative for west
  frequency: Positive,  // its frequency
  critical: Positive = 7.0,  // the layer's mean critical frequency, foF2
  layer_height: Positive = 300.0,  // the layer's mean height
  lumpiness: Lumpiness = 0.6,  // from 0 for a smooth layer to 1 for a wild one
  seed: u64 = 1,  // chooses the pattern of lumps
  max_hops: Hops = 4,  // the most hops that a path may take
  min_takeoff: MinTakeoff = 0.0,  // the lowest angle above the horizon that your antenna launches
  size: MapSize = MapSize { width: 800, height: 800 },  // the map's size in pixels
  range: Range = 10_000,  // from the transmitter to the map's nearest edge
  grid: Bool,  // draw range rings and the eight bearings over the map
  receivers: List<Receiver>,  // say whether this place hears you: LAT,LON or a Maidenhead locator
  out: cli.File,  // the PPM image to write
}

pub Options is cli.Cli {
  latitude as "--lat DEGREES",
  longitude as "--lon DEGREES",
  frequency as "-f --frequency MHZ",
  critical as "--critical MHZ",
  layer_height as "--layer-height KM",
  lumpiness as "--lumpiness AMOUNT",
  min_takeoff as "--min-takeoff DEGREES",
  size as "--size WxH",
  range as "--range KM",
  receivers as "--to PLACE",
  out as "-o --out FILE"
}

pub fn Options.setup(self) -> Setup {
  layer = Layer(@critical, @layer_height, @lumpiness, @seed)
  Setup {
    signal: Signal { frequency_mhz: @frequency, layer, min_takeoff: @min_takeoff },
    transmitter: Site(@latitude, @longitude),
    max_hops: @max_hops,
  }
}

pub fn Options.view(self) -> View {
  View { width: @size.width, height: @size.height, range_km: @range }
}
