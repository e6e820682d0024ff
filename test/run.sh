#!/bin/sh
# Runs the built program, $PROGRAM, with real links, locks, processes and file names.
set -eu
. "$(dirname "$0")/helpers.sh"

save() { homeward save work/shot.blend work/maps "$@"; }

expect_exit 0 "$PROGRAM" --help
expect_text out usage

# The project, a fallback and the scene are each reached through a link.
mkdir -p server/film stick local scenes work/maps
ln -s "$PWD/server/film" film
ln -s stick usb
echo one > scenes/shot
ln -s ../scenes/shot work/shot.blend
echo odd > "work/maps/$(printf 'not \377 utf-8\nor one line')"
: > work/maps/empty
expect_exit 0 homeward init
expect_exit 0 save
expect_text out 'saved shot as v001'
expect_work film/shot/v001

# Odd names are opened, remembered and compared, and a save can be made from inside the folder.
expect_exit 0 save --name odd
expect_exit 0 homeward open odd desk
expect_opened desk
(cd desk && "$PROGRAM" -p ../film save shot.blend --name odd > ../out)
expect_text out 'saved odd as v002'
expect_work film/odd/v002

# A timer with an empty environment is the same artist.
expect_exit 0 env -i "$PROGRAM" -p film save work/shot.blend --name bare
expect_exit 0 env "USER=$(id -un)" "$PROGRAM" -p film save work/shot.blend --name bare
expect_text out 'saved bare as v002'

# --if-changed compares those names too. It goes by the bytes, whatever the size and the date say.
expect_exit 0 save --name timed
touch -d 2001-01-01 scenes/shot
expect_exit 0 save --name timed --if-changed
expect_text out 'timed is already saved as v001'
echo ONE > scenes/shot
touch -d 2001-01-01 scenes/shot
expect_exit 0 save --name timed --if-changed
expect_work film/timed/v002

# It doesn't wait on a pipe in place of a saved file.
rm film/timed/v002/shot.blend
mkfifo film/timed/v002/shot.blend
expect_exit 0 timeout 20 "$PROGRAM" -p film save work/shot.blend work/maps --name timed --if-changed
expect_text out 'saved timed as v000-side1'

# A pipe in a version stops an open, one in place of the hidden file doesn't stop a save, and
# neither waits.
mkdir film/odd/v003
mkfifo film/odd/v003/pipe
expect_exit 1 timeout 20 "$PROGRAM" -p film open odd piped
mv film/odd/v003/pipe desk/.homeward-opened.json
expect_exit 0 timeout 20 "$PROGRAM" -p film save desk/shot.blend --name odd
expect_text err "isn't saved as a working folder"
rm -r desk

# A watcher that starts while the server is away brings the save home when it's back.
mv server server-away
echo two > scenes/shot
expect_exit 0 save --from v1
expect_text out 'saved shot in a fallback: usb/stranded-'
timeout 60 "$PROGRAM" -p film -f usb -f local return --every 50ms > watched 2>&1 &
watcher=$!
trap 'kill $watcher' EXIT
wait_for() {
  for _ in $(seq 300); do if "$@"; then return; fi; sleep 0.1; done
  die "gave up on $*: $(cat watched)"
}
is_empty() { [ -z "$(ls -A "$1")" ]; }
wait_for grep -q "can't bring" watched
mv server-away server
wait_for is_empty stick
expect_work film/shot/v002

# It also finds a fallback that was unplugged when it started.
mv server server-away
echo three > scenes/shot
mkdir late-away
expect_exit 0 "$PROGRAM" -p film -f late-away save work/shot.blend work/maps --from v2
kill $watcher
timeout 60 "$PROGRAM" -p film -f late return --every 50ms > watched 2>&1 &
watcher=$!
wait_for grep -q 'late is missing' watched
mv server-away server
mv late-away late
wait_for is_empty late
expect_work film/shot/v003
kill $watcher
trap - EXIT

# Eight colleagues save and return at once. One gets the next version, and the rest go to the side.
mv server server-away
for artist in a b c d; do expect_exit 0 save --from v3 --artist $artist; done
mv server-away server
jobs=
for artist in e f g h; do
  save --from v3 --artist $artist > /dev/null & jobs="$jobs $!"
  homeward return > /dev/null & jobs="$jobs $!"
done
for job in $jobs; do wait "$job"; done
expect_names film/shot "v001 v002 v003 $(seq -f 'v003-side%g' 7 | paste -sd ' ') v004"
[ "$(grep -h '"artist"' film/shot/v003-*/.homeward.json film/shot/v004/.homeward.json | sort -u | wc -l)" = 8 ]
is_empty stick

# The link to the project may be inside a fallback, as when that's the artist's home folder.
expect_exit 0 "$PROGRAM" -p film -f . save work/shot.blend --name linked
expect_text out 'saved linked as v001'

# A pipe is refused, in a companion folder or by name, and nothing waits on it.
mkfifo work/maps/pipe
for companion in work/maps work/maps/pipe; do
  expect_exit 1 timeout 20 "$PROGRAM" -p film -f usb save work/shot.blend $companion --name piped
  expect_text err 'NOT SAVED'
done
[ ! -e film/piped ] && is_empty stick || die "a save with a pipe left something"
rm work/maps/pipe

# The log may be on the disk that's full. That fails a listing, and not a save.
logged() { "$@" > /dev/full; }
expect_exit 0 logged "$PROGRAM" -p away -f local save work/shot.blend
expect_text err 'saved shot in a fallback: local/stranded-'
expect_exit 101 logged homeward status
expect_exit 0 logged homeward open shot logged
expect_text err 'opened shot'
rm -r local/stranded-*

# The current directory goes missing, with the project or without it. However the project is named,
# the save is made, and ends up there.
top=$PWD
save_from_lost() (
  "$PROGRAM" -p advert init
  mkdir -p "$1" && cd "$1" && rm -r "$top/${1%%/*}"
  "$PROGRAM" -p "$2" -f "$top/local" save "$top/work/shot.blend" "$3/work/maps"
)
expect_saved_from_lost() {
  expect_exit 0 save_from_lost "$@"
  "$PROGRAM" -p advert init
  expect_exit 0 "$PROGRAM" -p advert -f local return
  expect_work advert/shot/v001
  rm -r advert
}
expect_saved_from_lost advert . "$top"
expect_saved_from_lost advert/shot .. "$top"
expect_saved_from_lost advert "$top/advert" ..
expect_saved_from_lost desk ../advert ..
expect_saved_from_lost 'desk (deleted)' ../advert "$top"

# A limit on file sizes is a failure to report, and not a signal to die of.
head -c 100000 /dev/zero > scenes/shot
(ulimit -f 50; expect_exit 1 save --from v4)
expect_text err 'NOT SAVED'
is_empty stick
