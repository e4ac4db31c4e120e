// The skipmap command. It reads the options, works out their answer, and delivers it.
import cli
import ./answer
import ./delivery { deliver }
import ./options { Options }

// The only map and text that are passed on to be saved and printed are the ones asked for.
claim before deliver(out, image, text) {
  any cli.read<Options>(_, _, _, _, _) returned options {
    out == options.out.path()
      and answer.is_asked_map(options, image)
      and answer.is_asked_text(options, text)
  }
}

// The rules about the file and the streams are deliver's claims. They hold for the whole run, since
// it's called once, nothing is logged after it, and only the command line's reader writes besides.
claim before Log.line(_) { not deliver returned _ }
claim never uses Log except [Log.line, Stderr.write]
claim never uses files except [deliver]
claim never uses Stdout except [deliver, cli.read, cli.report]
claim never uses Stderr except [deliver, cli.report]

fn main() -> u8 {
  claim deliver.calls.size <= 1
  claim if result == 0 { deliver returned 0 }

  options = cli.read<Options>("skipmap") catch e { return cli.report(e) }
  deliver(options.out.path(), answer.map_file(options), answer.text(options))
}
