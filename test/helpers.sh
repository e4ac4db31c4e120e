# What the scripts in this folder share. Each of them tests the built program, $PROGRAM, and starts
# in an empty folder. This file has no #! line, so it isn't run as a test itself.
set -eu

# The transmitter and frequency of the examples in README.md.
berlin='--lat 52.5 --lon 13.4 -f 18.1'

skipmap() { "$PROGRAM" "$@"; }

fail() {
  echo "$1"
  exit 1
}

# Takes an exit code, and then a run's options and redirections as a shell would read them.
expect_exit() {
  rm -f map.ppm out err
  code=0
  eval "(skipmap $2)" || code=$?
  [ "$code" = "$1" ] || fail "$2: exit code $code, not $1"
}

# Takes a run's options, and compares all that it prints with standard input. It saves map.ppm.
expect_text() {
  skipmap "$@" -o map.ppm > out < /dev/null
  diff - out || fail "$*: the text is different"
}

# Takes a file, and the width and height of the image that it must hold, with nothing after it.
expect_ppm() {
  printf 'P6\n%s %s\n255\n' "$2" "$3" > header
  head -n 3 "$1" | cmp - header
  test "$(wc -c < "$1")" -eq $(($(wc -c < header) + 3 * $2 * $3))
}

# Takes what cksum must print for map.ppm.
expect_map() { [ "$(cksum < map.ppm)" = "$1" ] || fail "the map that was $1 has changed"; }
