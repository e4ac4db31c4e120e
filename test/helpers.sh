# What the scripts in this folder share. Each of them tests the built program, $PROGRAM, and starts
# in an empty folder. This file has no #! line, so it isn't run as a test itself.
set -eu

# The transmitter and frequency of the examples in README.md.
berlin='--lat 52.5 --lon 13.4 -f 18.1'

skipmap() { "$PROGRAM" "$@"; }

fail() {
  echo "$1"
  exit 1
}

# Takes an exit code, and then a run's options and redirections as a shell would read them.
expect_exit() {
  rm -f map.ppm out err
  code=0
  eval "(skipmap $2)" || code=$?
  [ "$code" = "$1" ] || fail "$2: exit code $code, not $1"
}

# Takes a run's options, and compares all that it prints with standard input. It saves map.ppm.
expect_text() {
  skipmap "$@" -o map.ppm > out < /dev/null
  diff - out || fail "$*: the text is different"
}

# Takes a file, and the width and height of the image that it must hold, with nothing after it.
expect_ppm() {
  printf 'P6\n%s %s\n255\n' "$2" "$3" > header
  head -n 3 "$1" | cmp - header
  test "$(wc -c < "$1")" -eq $(($(wc -c < header) + 3 * $2 * $3))
}

# Takes what cksum must print for map.ppm.
expect_map() { [ "$(cksum < map.ppm)" = "$1" ] || fail "the map that was $1 has changed"; }

# The rest spell out the parts of the text that each run prints, for expect_text.

# Takes the eight skip distances from north, or one for all of them. Each is in km, or is `never`.
table() {
  if [ $# = 1 ]; then set -- $1 $1 $1 $1 $1 $1 $1 $1; fi
  echo 'Bearing  Skip distance'
  for bearing in 'N  000' 'NE 045' 'E  090' 'SE 135' 'S  180' 'SW 225' 'W  270' 'NW 315'; do
    case $1 in
      never) echo "$bearing   the signal never comes down" ;;
      0) echo "$bearing      0 km (no skip zone)" ;;
      *) printf '%s   %4d km\n' "$bearing" "$1" ;;
    esac
    shift
  done
}

berlin_table() { table 1806 1203 1113 1173 1962 2130 1968 1835; }

# The blank line after the table, and the legend. It takes what differs from the default map's:
# range=KM, hops=COUNT, and for the optional lines, receiver, antipode and rings=KM.
legend() (
  range=10000 hops=4 receiver= antipode= rings=
  for setting; do
    case $setting in
      range=* | hops=* | rings=*) eval "$setting" ;;
      receiver | antipode) eval "$setting=yes" ;;
      *) fail "a legend has no $setting" ;;
    esac
  done

  echo
  echo "The transmitter is at the center, north is up, and the nearest edge is $range km away."
  head -n "$hops" <<'COLORS'
1 hop              #fad750 yellow
2 hops             #78c864 green
3 hops             #28a0a0 teal
4 hops             #3c6ec8 blue
5 hops             #875ac8 violet
6 hops             #cd64be magenta
7 hops             #fff3be pale yellow
8 hops             #c3ebb9 pale green
9 hops             #96dcdc pale teal
10 hops            #a5bef0 pale blue
11 hops            #cdb4f0 pale violet
12 hops            #f5c8e1 pale pink
COLORS
  echo 'skip zone          #be3237 red'
  echo 'unreachable        #2a2f3e dark gray'
  if [ "$receiver" ]; then echo 'receiver           #ff6400 orange'; fi
  if [ "$antipode" ]; then echo 'past the antipode  #000000 black'; fi
  if [ "$rings" ]; then
    echo 'grid               #ffffff white'
    echo "The rings are $rings km apart."
  fi
)
