// The skipmap command.
import cli
import ./coverage
import ./delivery { deliver }
import ./earth { Latitude, Longitude, Site }
import ./grid
import ./hop { MinTakeoff }
import ./layer { Layer, Lumpiness, Positive }
import ./marker
import ./palette
import ./ppm { Color, Side }
import ./receiver { Receiver }
import ./report
import ./setup { Setup }
import ./signal { Hops, Signal }
import ./view { Range, View }

// A map's size in pixels, written as 800x600, or as 800 for a square.
data MapSize { width: Side, height: Side }

MapSize is Shown {
  fn text(self) -> Text { "{@width}x{@height}" }
}

MapSize is FromText {
  misfit = "must be like 800 or 800x600, with each side from 1 to 1000000"

  fn read(text: Str) -> MapSize? {
    (width, height) = text.cut('x')
    MapSize { width: try parse_side(width), height: try parse_side(height else width) }
  }
}

fn parse_side(text: Str) -> Side? { Side.of(try text.parse_digits(10)) }

// Maps where a shortwave signal comes down under a patchy F2 layer, and prints its skip distances.
data Options {
  latitude: Latitude,  // the transmitter's latitude, negative for south
  longitude: Longitude,  // its longitude, negative for west
  frequency: Positive,  // its frequency
  critical: Positive = 7.0,  // the layer's mean critical frequency, foF2
  layer_height: Positive = 300.0,  // the layer's mean height
  lumpiness: Lumpiness = 0.6,  // from 0 for a smooth layer to 1 for a wild one
  seed: u64 = 1,  // chooses the pattern of lumps
  max_hops: Hops = 4,  // the most hops that a path may take
  min_takeoff: MinTakeoff = 0.0,  // the lowest angle above the horizon that your antenna launches
  size: MapSize = MapSize { width: 800, height: 800 },  // the map's size in pixels
  range: Range = 10_000,  // from the transmitter to the map's nearest edge
  grid: Bool,  // draw range rings and the eight bearings over the map
  receivers: List<Receiver>,  // say whether this place hears you: LAT,LON or a Maidenhead locator
  out: cli.File,  // the PPM image to write
}

Options is cli.Cli {
  latitude as "--lat DEGREES",
  longitude as "--lon DEGREES",
  frequency as "-f --frequency MHZ",
  critical as "--critical MHZ",
  layer_height as "--layer-height KM",
  lumpiness as "--lumpiness AMOUNT",
  min_takeoff as "--min-takeoff DEGREES",
  size as "--size WxH",
  range as "--range KM",
  receivers as "--to PLACE",
  out as "-o --out FILE"
}

// The only map and text that are passed on to be saved and printed are the ones asked for.
claim before deliver(out, image, text) {
  any cli.read<Options>(_, _, _, _, _) returned options {
    skips = report.skip_table(options.asked_setup())
    legend = report.legend(
      options.asked_view(),
      options.max_hops,
      has_grid: options.grid,
      has_receivers: not options.receivers.is_empty(),
    )
    blocks = report.receiver_blocks(options.asked_setup(), options.asked_view(), options.receivers)
    out == options.out.path()
      and options.is_asked_map(image)
      and text == "{skips}\n{legend}{blocks}"
  }
}

// The rules about the file and the streams are deliver's claims. They hold for the whole run, since
// it's called once, nothing is logged after it, and only the command line's reader writes besides.
claim before Log.line(_) { not deliver returned _ }
claim never uses Log except [Log.line, Stderr.write]
claim never uses files except [deliver]
claim never uses Stdout except [deliver, cli.read, cli.report]
claim never uses Stderr except [deliver, cli.report]

// These repeat what main does on purpose, so that a slip in main can't change them too.
spec fn Options.asked_signal(self) -> Signal {
  Signal {
    frequency_mhz: @frequency,
    layer: Layer(@critical, @layer_height, @lumpiness, @seed),
    min_takeoff: @min_takeoff,
  }
}

spec fn Options.asked_site(self) -> Site { Site(@latitude, @longitude) }

spec fn Options.asked_setup(self) -> Setup {
  Setup { signal: @asked_signal(), transmitter: @asked_site(), max_hops: @max_hops }
}

spec fn Options.asked_view(self) -> View {
  View { width: @size.width, height: @size.height, range_km: @range }
}

spec fn Options.asked_color(self, column: Int, row: Int) -> Color {
  view = @asked_view()
  centers = marker.centers(@asked_site(), view, @receivers)
  if marker.is_marked(centers, column, row) { return palette.swatch(:receiver).color }
  if @grid and grid.is_on_grid(view, column, row) { return palette.swatch(:grid).color }
  count = coverage.bearing_count(@asked_signal(), view)
  place = view.center_of(column, row)
  zone = coverage.zone_by_the_rules(@asked_setup(), count, place)
  palette.swatch(zone).color
}

spec fn Options.is_asked_map(self, file: [u8]) -> Bool {
  header = "P6\n{@size.width} {@size.height}\n255\n"
  file.size == header.size + 3 * @size.width * @size.height
    and file[..header.size] == header.bytes
    and every i in 0..@size.width * @size.height {
      at = header.size + 3 * i
      Color { red: file[at], green: file[at + 1], blue: file[at + 2] }
        == @asked_color(i % @size.width, i / @size.width)
    }
}

// Draws the map with its grid and markers, and returns the bytes to save.
fn Options.map_file(self, setup: Setup, view: View) -> List<u8> {
  proved require identical(setup, @asked_setup()) and view == @asked_view()
  claim @is_asked_map(result)

  var image = coverage.draw(setup, view)
  if @grid { grid.overlay(edit image, view) }
  marker.overlay(edit image, marker.centers(setup.transmitter, view, @receivers))
  prove every i, color in image.pixels { color == @asked_color(i % view.width, i / view.width) }
  image.encode()
}

fn main() -> u8 {
  claim deliver.calls.size <= 1
  claim if result == 0 { deliver returned 0 }

  options = cli.read<Options>("skipmap") catch e { return cli.report(e) }
  signal = Signal {
    frequency_mhz: options.frequency,
    layer: Layer(options.critical, options.layer_height, options.lumpiness, options.seed),
    min_takeoff: options.min_takeoff,
  }

  transmitter = Site(options.latitude, options.longitude)
  setup = Setup { signal, transmitter, max_hops: options.max_hops }
  view = View { width: options.size.width, height: options.size.height, range_km: options.range }
  image = options.map_file(setup, view)
  legend = report.legend(
    view,
    options.max_hops,
    has_grid: options.grid,
    has_receivers: not options.receivers.is_empty(),
  )
  blocks = report.receiver_blocks(setup, view, options.receivers)
  text = "{report.skip_table(setup)}\n{legend}{blocks}"
  deliver(options.out.path(), image, text)
}
