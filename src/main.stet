// The skipmap command. This is the only module that reads or writes anything.
import cli
import io
import ./earth { Latitude, Longitude, Site }
import ./layer { Layer, Lumpiness, Positive }
import ./report
import ./signal { Signal }

// Prints a shortwave signal's skip distance along eight bearings, under a patchy F2 layer.
data Options {
  latitude: Latitude,              // the transmitter's latitude, negative for south
  longitude: Longitude,            // its longitude, negative for west
  frequency: Positive,             // its frequency
  critical: Positive = 7.0,        // the layer's mean critical frequency, foF2
  layer_height: Positive = 300.0,  // the layer's mean height
  lumpiness: Lumpiness = 0.4,      // from 0 for a smooth layer to 1 for a wild one
  seed: u64 = 1,                   // chooses the pattern of lumps
}

Options is cli.Cli {
  latitude as "--lat DEGREES",
  longitude as "--lon DEGREES",
  frequency as "-f --frequency MHZ",
  critical as "--critical MHZ",
  layer_height as "--layer-height KM",
  lumpiness as "--lumpiness AMOUNT"
}

fn main() -> u8 {
  options = cli.read<Options>("skipmap") catch e { return cli.report(e) }
  transmitter = Site(options.latitude, options.longitude)
  signal = Signal {
    frequency_mhz: options.frequency,
    layer: Layer(options.critical, options.layer_height, options.lumpiness, options.seed),
  }

  io.write_stdout(report.skip_table(signal, transmitter)) catch e {
    return io.report(1, "skipmap: couldn't print the skip distances: {e}")
  }

  0
}
