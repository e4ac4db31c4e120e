#!/bin/sh
# Tests which stream the image and the text go to, and what happens if one can't be written.
. "$(dirname "$0")/helpers.sh"

# A run that can write everything has the image on one stream, and the text on the other.
printf 'P6\n2 1\n255\n*/>*/>' > gray_image
{ table never; legend; } > gray_text
skipmap --lat 52.5 --lon 13.4 -f 100 --size 2x1 -o /dev/stdout > out 2> err
cmp out gray_image
cmp err gray_text
skipmap --lat 52.5 --lon 13.4 -f 100 --size 2x1 -o /dev/stderr > out 2> err
cmp out gray_text
cmp err gray_image

# If the image goes to standard output, as a file or a pipe, the text mustn't follow it there.
tiny='--lat 52 --lon 13 -f 14 --size 3x2'
skipmap $tiny -o /dev/stdout > out 2> err
expect_ppm out 3 2
grep -q 'Skip distance' err
skipmap $tiny -o /dev/stdout 2> err | cat > piped.ppm
cmp out piped.ppm

# Nor may it get there by way of standard error.
for stream in /dev/stdout /dev/stderr; do
  skipmap $tiny -o $stream > merged.ppm 2>&1
  cmp merged.ppm piped.ppm
  skipmap $tiny -o $stream 2>&1 | cat > merged.ppm
  cmp merged.ppm piped.ppm
done

# If only standard error has the image, the text is printed as usual.
skipmap $tiny -o /dev/stderr > out 2> err
cmp err piped.ppm
grep -q 'Skip distance' out

# Thousands of receivers each get a block, which goes wherever the rest of the text does.
receivers=$(for field in A B C D E F G H I J K L M N O P Q R; do
  for square in $(seq -w 0 99); do echo "--to ${field}E$square --to J$field${square}xx"; done
done)
many="--lat 52 --lon 13 -f 14 --max-hops 12 --size 200 $receivers"
skipmap $many -o many.ppm > text
test "$(grep -c '^To ' text)" = 3600
skipmap $many -o /dev/stdout > out 2> err
cmp out many.ppm
cmp err text
skipmap $many -o /dev/stdout > merged.ppm 2>&1
cmp merged.ppm many.ppm

# The rest is about writes that fail. Descriptor 9 is a pipe that nobody has open for reading.
[ -c /dev/full ] || { echo "there's no /dev/full" > "$SKIP_FILE"; exit 0; }
mkfifo pipe
exec 8<> pipe 9> pipe 8<&-

small="$berlin --size 50 --to OM89"
skipmap $small -o image > out

# A map that can't be saved is reported, and has no text.
expect_exit 1 "$small -o nowhere/map.ppm > out 2> err"
test ! -s out
grep -q nowhere err

# Text that's lost on standard error is a failure, and the image is still whole.
for lost in '2> /dev/full' '2>&-' '2>&9'; do
  expect_exit 1 "$small -o /dev/stdout > map.ppm $lost"
  cmp map.ppm image
done

# So is text that's cut short, here at 51,200 bytes.
receivers=$(seq -f '--to %g,20' -48.6 0.1 48.5)
skipmap $small $receivers -o marked_image > long_text
(ulimit -f 100; expect_exit 1 '$small $receivers -o /dev/stdout > out 2> err')
cmp out marked_image
head -c 51200 long_text | cmp - err

# A closed stream isn't the image, even if the image is thrown away.
expect_exit 1 "$small -o /dev/stdout > /dev/null 2>&-"
expect_exit 1 "$small -o /dev/stderr >&- 2> /dev/null"

# The message about lost text doesn't follow an image on standard error.
expect_exit 1 "$small -o /dev/stderr 2> map.ppm > /dev/full"
cmp map.ppm image
skipmap $small -o /dev/stderr 2>&1 > /dev/full | cmp - image

# If the save fails with nothing on standard error, it's explained. An old image there is spared.
(ulimit -f 1; expect_exit 1 "$small -o map.ppm 2> map.ppm")
grep -q '^skipmap: "map.ppm": ' map.ppm
cp image old.ppm
(ulimit -f 20; expect_exit 1 "$small --size 100 -o old.ppm 2>> old.ppm")
size=$(wc -c < image)
head -c $size old.ppm | cmp - image

# Only a development build, such as `stet test` makes, has its runtime log the failed write too.
test "$(tail -c +$((size + 1)) old.ppm | grep -cv '^Disk.write_at failed: too_large ')" = 0

# Every pairing of streams. A run succeeds exactly when those that it needs can be written.
# Whether or not it does, a file that gets the image has nothing else in it.
is_writable() { case $1 in *out | *err | */dev/null) ;; *) false ;; esac; }
for target in map.ppm /dev/stdout /dev/stderr; do
  for stdout in '> out' '> /dev/null' '> /dev/full' '>&-' '>&9'; do
    for stderr in '2> err' '2> /dev/null' '2> /dev/full' '2>&-' '2>&9'; do
      expected=0
      is_writable "$stdout" || expected=1
      is_writable "$stderr" || [ $target = map.ppm ] || expected=1

      # SIGPIPE ends a run whose image nobody is reading from standard output.
      if [ "$target $stdout" = '/dev/stdout >&9' ]; then expected=141; fi
      expect_exit $expected "$small -o $target $stdout $stderr"

      case "$target $stdout $stderr" in
        map.ppm*) cmp map.ppm image ;;
        '/dev/stdout > out '*) cmp out image ;;
        /dev/stderr*' 2> err') cmp err image ;;
      esac

      # Standard error has the reason for a failure, unless it's the image.
      if [ "$expected $stderr" = '1 2> err' ] && [ $target != /dev/stderr ]; then
        grep -q '^skipmap: "standard output": ' err
      fi
    done
  done
done

# A bad option exits with 2, even if its message is lost.
for lost in '2> /dev/full' '2>&-' '2>&9'; do
  expect_exit 2 "$small --max-hops 0 -o map.ppm $lost"
done
