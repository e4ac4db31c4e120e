// The map and the text that the options ask for.
import ./coverage
import ./earth { Site }
import ./grid
import ./layer { Layer }
import ./marker
import ./options { Options }
import ./palette
import ./ppm { Color }
import ./report
import ./setup { Setup }
import ./signal { Signal }
import ./view { View }

// Draws the map with its grid and markers, and returns the bytes to save.
pub fn map_file(options: Options) -> List<u8> {
  claim is_asked_map(options, result)

  setup = options.setup()
  view = options.view()
  var image = coverage.draw(setup, view)
  if options.grid { grid.overlay(edit image, view) }
  marker.overlay(edit image, marker.centers(setup.transmitter, view, options.receivers))
  prove every i, color in image.pixels {
    color == asked_color(options, i % view.width, i / view.width)
  }

  image.encode()
}

// The table of skip distances, the legend and the receivers' blocks.
pub fn text(options: Options) -> Text {
  claim is_asked_text(options, result)

  setup = options.setup()
  view = options.view()
  legend = report.legend(
    view,
    setup.max_hops,
    has_grid: options.grid,
    has_receivers: not options.receivers.is_empty(),
  )
  blocks = report.receiver_blocks(setup, view, options.receivers)
  "{report.skip_table(setup)}\n{legend}{blocks}"
}

// The rest is for the claims. It repeats the code above, and Options' methods, on purpose, so that
// a slip there can't change it too.
spec fn asked_signal(options: Options) -> Signal {
  Signal {
    frequency_mhz: options.frequency,
    layer: Layer(options.critical, options.layer_height, options.lumpiness, options.seed),
    min_takeoff: options.min_takeoff,
  }
}

spec fn asked_site(options: Options) -> Site { Site(options.latitude, options.longitude) }

spec fn asked_setup(options: Options) -> Setup {
  Setup {
    signal: asked_signal(options),
    transmitter: asked_site(options),
    max_hops: options.max_hops,
  }
}

spec fn asked_view(options: Options) -> View {
  View { width: options.size.width, height: options.size.height, range_km: options.range }
}

spec fn asked_color(options: Options, column: Int, row: Int) -> Color {
  view = asked_view(options)
  centers = marker.centers(asked_site(options), view, options.receivers)
  if marker.is_marked(centers, column, row) { return palette.swatch(:receiver).color }
  if options.grid and grid.is_on_grid(view, column, row) { return palette.swatch(:grid).color }
  count = coverage.bearing_count(asked_signal(options), view)
  place = view.center_of(column, row)
  zone = coverage.zone_by_the_rules(asked_setup(options), count, place)
  palette.swatch(zone).color
}

pub spec fn is_asked_map(options: Options, file: [u8]) -> Bool {
  header = "P6\n{options.size.width} {options.size.height}\n255\n"
  file.size == header.size + 3 * options.size.width * options.size.height
    and file[..header.size] == header.bytes
    and every i in 0..options.size.width * options.size.height {
      at = header.size + 3 * i
      Color { red: file[at], green: file[at + 1], blue: file[at + 2] }
        == asked_color(options, i % options.size.width, i / options.size.width)
    }
}

pub spec fn is_asked_text(options: Options, printed: Str) -> Bool {
  skips = report.skip_table(asked_setup(options))
  legend = report.legend(
    asked_view(options),
    options.max_hops,
    has_grid: options.grid,
    has_receivers: not options.receivers.is_empty(),
  )
  blocks = report.receiver_blocks(asked_setup(options), asked_view(options), options.receivers)
  printed == "{skips}\n{legend}{blocks}"
}
