// Saves the image and prints the text. Either standard stream can be the image's file too, and
// nothing may follow an image's pixels.
import io

// Returns the exit code.
pub fn deliver(out: Path, image: [u8], text: Str) -> u8 {
  // The only file that's saved is `out`, once, and only a run that saved it succeeds.
  claim never uses files except [io.is_same_file, io.stat, io.save_or_print]
  claim before io.save_or_print(path, _) { path == out and not io.save_or_print called }
  claim if result == 0 { io.save_or_print returned _ }

  // The text never ends up in the image.
  claim never uses Stdout except [io.save_or_print, io.write_stdout]
  claim never uses Stderr except [io.save_or_print, Stderr.write]
  claim before io.write_stdout(printed) {
    printed == text.bytes and cannot_spoil_image(stdout_path(), out)
  }

  claim before Stderr.write(printed) {
    printed == text.bytes and cannot_spoil_image(stderr_path(), out)
  }

  // No message ever follows the image, even when the run fails.
  claim never uses Log except [Log.line, Stderr.write]
  claim before Log.line(_) {
    not io.save_or_print called
      or last is_stderr_empty returned true
      or cannot_spoil_image(stderr_path(), out)
  }

  // It only succeeds once a stream has taken all of the text, unless both streams are the image.
  claim if result == 0 {
    io.write_stdout(text.bytes) returned _
      or Stderr.write(text.bytes) returned :done
      or (io.is_same_file(out, stdout_path()) returned true
        and io.is_same_file(out, stderr_path()) returned true
        and io.is_same_file(out, null_path()) returned false)
  }

  // This has to come first, since the save can replace the file that a stream has open.
  overlap = Overlap(out) catch e { return explain(e) }
  {
    io.save_or_print(out, add => add(image))
    print(text, choose_outlet(overlap, out))
  } catch e {
    return if may_explain(overlap) { explain(e) } else { failure_code }
  }

  0
}

// Whether the run has found that a write to this stream can't end up in the image.
spec fn cannot_spoil_image(stream: Path, out: Path) -> Bool {
  io.is_same_file(out, stream) returned false or io.is_same_file(out, null_path()) returned true
}

// A claim can't write out a path, so these name them.
fn stdout_path() -> Path { "/dev/stdout" }
fn stderr_path() -> Path { "/dev/stderr" }
fn null_path() -> Path { "/dev/null" }

// Which streams lead to the same file as `out`. It doesn't say whether they can be written.
data Overlap { is_stdout_the_image: Bool, is_stderr_the_image: Bool }

fn Overlap.new(out: Path) -> Overlap {
  Overlap {
    is_stdout_the_image: io.is_same_file(out, stdout_path()),
    is_stderr_the_image: io.is_same_file(out, stderr_path()),
  }
}

// Where the text goes.
type Outlet =
  | stdout
  | stderr       // standard output is the image
  | null_device  // the image and both streams seem to be /dev/null, so there's nothing to spoil
  | nowhere      // both streams are the image

fn choose_outlet(overlap: Overlap, out: Path) -> Outlet {
  if not overlap.is_stdout_the_image { return :stdout }
  if not overlap.is_stderr_the_image { return :stderr }
  if io.is_same_file(out, null_path()) { :null_device } else { :nowhere }
}

fn print(text: Str, outlet: Outlet) {
  match outlet {
    :stdout => io.write_stdout(text)
    :stderr => write_stderr(text)
    :null_device => check_that_both_streams_are_open(text)
    :nowhere => {}
  }
}

// A closed stream passes for /dev/null, and only a write tells them apart. So each stream is tried
// with the text, which /dev/null throws away and a closed stream refuses.
fn check_that_both_streams_are_open(text: Str) {
  io.write_stdout(text)
  write_stderr(text)
}

// Unlike io.print_error, this fails if any of the text is lost.
fn write_stderr(text: Str) {
  if Stderr.write(text) is :failed(reason) { fail io.Error { path: "standard error", reason } }
}

const failure_code: u8 = 1

fn explain(failure: io.Error) -> u8 { io.report(failure_code, "skipmap: {failure}") }

// Once the save has begun, a failure gets a message only if that can't follow any of the image.
fn may_explain(overlap: Overlap) -> Bool { not overlap.is_stderr_the_image or is_stderr_empty() }

// A pipe has no size, so only a file can be known to hold no part of an image.
fn is_stderr_empty() -> Bool {
  found = io.stat(stderr_path()) catch _ { return false }
  found is some(stat) and stat.kind is :file and stat.size == 0
}
