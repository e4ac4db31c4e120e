// The streams are tested on the built program, by test/streams.sh.
import server/scenarios { CommandResult, check_all_or_nothing, run_command }
import ./tool { saved_map, with_tool }

test "a map that can't be saved is reported" with scenarios {
  with_tool(() => {
    expect run_command("--lat 0 --lon 0 -f 7 --size 1 -o missing/map.ppm") == CommandResult {
      exit_code: 1,
      stderr: "skipmap: \"missing/map.ppm\": no such file or folder\n",
    }
  })
}

test "whatever fails, the file is the old map or the new one" with scenarios {
  with_tool(() => {
    _ = saved_map("--lat 0 --lon 0 -f 1 --size 2")
    check_all_or_nothing("--lat 0 --lon 0 -f 1 --size 3 -o map.ppm")
  })
}
