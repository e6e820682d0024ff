#!/bin/sh
# Strands and returns a large scene with many companions, and then a long run of saves. Then it
# opens the large one, and saves that again. It's found unchanged in each place.
set -eu
. "$(dirname "$0")/helpers.sh"

mkdir -p usb local work/frames
head -c 256M /dev/urandom > work/shot.blend
for frame in $(seq 2000); do echo "$frame" > "work/frames/$frame.exr"; done
ulimit -n 64  # The files mustn't all be open at once.
expect_exit 0 homeward save work/shot.blend work/frames
expect_exit 0 homeward save work/shot.blend work/frames --if-changed
expect_text out 'already saved in a fallback'

for turn in $(seq 200); do
  echo "$turn" > prop.blend
  expect_exit 0 homeward save prop.blend
done

homeward init
expect_exit 0 homeward return
expect_work film/shot/v001
[ "$(cat film/prop/v*/prop.blend)" = "$(seq 200)" ] || die "the saves are out of order"
expect_names usb ''

expect_exit 0 homeward history prop
[ "$(wc -l < out)" = 200 ] || die "the history is incomplete"
expect_exit 0 homeward open shot desk
expect_opened desk
expect_exit 0 homeward save desk/shot.blend
expect_work film/shot/v002
expect_exit 0 homeward save desk/shot.blend --if-changed
expect_text out 'already saved as v002'
