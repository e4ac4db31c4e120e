import server/scenarios { CommandResult, read_file_bytes, run_command }
import ./tool { with_tool }

test "a size is one side or two" {
  expect MapSize.read("640x480") == MapSize { width: 640, height: 480 }
  expect MapSize.read("7") == MapSize { width: 7, height: 7 }
  expect MapSize.read(each("", "0", "5x", "x5", "5x0", "5x5x5", "-5", "1.5", "1000001")) is none
}

test "a value that's out of range is refused, by its option's name" with scenarios {
  (arguments, complaint) = each(
    ("--lat 90.1 --lon 0 -f 14", "--lat: must be from -90 to 90"),
    ("--lat 0 --lon -181 -f 14", "--lon: must be from -180 to 180"),
    ("--lat 0 --lon 0 -f 0", "--frequency: must be above 0"),
    ("--lat 0 --lon 0 -f 14 --critical -1", "--critical: must be above 0"),
    ("--lat 0 --lon 0 -f 14 --layer-height 0", "--layer-height: must be above 0"),
    ("--lat 0 --lon 0 -f 14 --lumpiness 1.1", "--lumpiness: must be from 0 to 1"),
    ("--lat 0 --lon 0 -f 14 --max-hops 0", "--max-hops: must be from 1 to 12"),
    ("--lat 0 --lon 0 -f 14 --max-hops 13", "--max-hops: must be from 1 to 12"),
    ("--lat 52.5 --lon 13.4 -f 18.1 --min-takeoff -1", "--min-takeoff: must be from 0 to 90"),
    ("--lat 52.5 --lon 13.4 -f 18.1 --min-takeoff 90.5", "--min-takeoff: must be from 0 to 90"),
    ("--lat 0 --lon 0 -f 14 --range 20017", "--range: must be from 1 to 20016, the antipode"),
  )
  with_tool(() => {
    expect run_command("{arguments} -o map.ppm")
      == CommandResult { exit_code: 2, stderr: "skipmap: {complaint} (see --help)\n" }
    expect read_file_bytes("map.ppm") is none
  })
}

test "a minimum takeoff angle that isn't a number is refused" with scenarios {
  angle = each("", "low", "5deg", "nan", "inf")
  with_tool(() => {
    run = run_command("--lat 0 --lon 0 -f 14 --min-takeoff={angle} -o map.ppm")
    expect run.exit_code == 2 and run.stdout == "" and run.stderr.contains("--min-takeoff")
    expect read_file_bytes("map.ppm") is none
  })
}

test "a bad --to is refused, and no file is written" with scenarios {
  receivers = each("--to IO91 --to IO91wy", "--to 90.5,0", "--to=")
  complaint = "--to must be LAT,LON from -90,-180 to 90,180, or a locator like IO91 or IO91wm"
  with_tool(() => {
    expect run_command("--lat 52.5 --lon 13.4 -f 18.1 {receivers} -o map.ppm")
      == CommandResult { exit_code: 2, stderr: "skipmap: {complaint} (see --help)\n" }
    expect read_file_bytes("map.ppm") is none
  })
}
