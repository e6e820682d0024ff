#!/bin/sh
# Has the kernel fail the built program's system calls, or kill it, at each such call in turn.
set -eu
. "$(dirname "$0")/helpers.sh"

if ! strace -o /dev/null true 2> /dev/null; then
  echo "strace isn't available" > "$SKIP_FILE"
  exit 0
fi

# Runs the program with a fault, such as error=EIO, at the nth use of a call. Fails if it made fewer.
with_fault() {
  call=$1 action=$2 nth=$3
  shift 3
  code=0
  strace -f -y -o trace -e "trace=$call" -e "inject=$call:$action:when=$nth" \
    "$PROGRAM" -p film -f usb -f local "$@" > out 2> err || code=$?
  grep -q 'INJECTED\|killed by SIGKILL' trace
}

start_over() {
  rm -rf film usb local
  mkdir usb local
  homeward init
}

with_stranded_save() {
  start_over
  mv film away
  expect_exit 0 homeward save work/shot.blend work/maps
  mv away film
}

expect_home_once() {
  expect_exit 0 homeward return
  expect_names film/shot v001
  expect_work film/shot/v001
  left=$(find usb local film/shot -mindepth 1 -maxdepth 1 ! -name v001 ! -name .homeward-lock)
  [ -z "$left" ] || die "left behind: $left"
}

mkdir -p work/maps
echo scene > work/shot.blend
echo map > work/maps/oak.png

# Any failure in the project sends the save to the first fallback.
for fault in fsync:EIO fsync:ENOSPC pwrite64:ENOSPC pwrite64:EDQUOT mkdirat:EROFS renameat2:EROFS; do
  n=1
  while start_over && with_fault "${fault%:*}" "error=${fault#*:}" $n save work/shot.blend work/maps; do
    [ $code = 0 ] || die "$fault at $n: exit code $code: $(cat err)"
    expect_text out 'saved shot in a fallback: usb/'
    expect_work usb/stranded-*
    [ ! -e film/shot/v001 ] || die "$fault at $n left a version"
    expect_home_once
    n=$((n + 1))
  done
  [ $n -gt 1 ] || die "$fault was never injected"
done

# So does a sync that fails while a killed run's draft is being cleared out.
with_leftover() { start_over && mkdir -p film/shot/.homeward-tmp-1/maps; }
n=1
while with_leftover && with_fault fsync error=EIO $n save work/shot.blend work/maps; do
  expect_text out 'saved shot in a fallback: usb/'
  expect_home_once
  n=$((n + 1))
done
[ $n -gt 1 ] || die "no sync was failed beside a leftover"

# If no sync works, nothing is reported as saved.
start_over
with_fault fsync error=EIO 1+ save work/shot.blend work/maps
[ $code = 1 ] && [ ! -s out ] || die "saved without a sync: $(cat out)"

# However a return is cut short, the next one finishes it.
for fault in fsync:error=EIO fsync:signal=KILL renameat2:signal=KILL unlinkat:signal=KILL; do
  n=1
  while :; do
    with_stranded_save
    with_fault "${fault%%:*}" "${fault#*:}" $n return || break
    [ $code != 0 ] || die "$fault at $n went unreported"
    expect_home_once
    n=$((n + 1))
  done
  [ $n -gt 1 ] || die "$fault was never injected"
done

# If a save was copied home by hand, and a sync of that version fails or is cut short, the copy
# stays until its note is deleted.
for action in signal=KILL error=EIO; do
  n=1 hits=0
  while :; do
    with_stranded_save
    mkdir film/shot
    cp -r usb/stranded-* film/shot/v001
    with_fault fsync $action $n return || break
    if grep 'fsync(' trace | sed -n ${n}p | grep -q /film/shot; then
      hits=$((hits + 1))
      expect_exit 1 homeward return
      expect_text err sync-failed-
      rm usb/stranded-*/sync-failed-*
      expect_work usb/stranded-*
      expect_home_once
    fi
    n=$((n + 1))
  done
  # Those are the version's three files and two folders, and the scene's folder.
  [ $hits = 6 ] || die "$action met $hits of the version's syncs"
done

# Work is only already saved if each sync of the last save works, at home or in a fallback.
with_version() { start_over && expect_exit 0 homeward save work/shot.blend work/maps; }
in_outage() { with_stranded_save && rm -r film; }
for set_up in with_version in_outage; do
  n=1
  while $set_up && with_fault fsync error=EIO $n save work/shot.blend work/maps --if-changed; do
    expect_text out 'saved shot '
    expect_text err 'failed a sync'
    n=$((n + 1))
  done
  expect_text out 'shot is already saved '
  # Those are its three files and two folders, and the two folders above.
  [ $n = 8 ] || die "$set_up: $((n - 1)) syncs came before 'already saved'"
done

# An account that can't be found in /etc/passwd is named by the system.
start_over
expect_exit 0 env -i "$(command -v strace)" -o trace -P /etc/passwd -e inject=all:error=EIO \
  "$PROGRAM" -p film save work/shot.blend
expect_text trace INJECTED
expect_text film/shot/v001/.homeward.json "\"$(id -un)@"

# An open that fails leaves nothing, and one that's killed leaves all of the folder or none.
start_over
expect_exit 0 homeward save work/shot.blend work/maps
for fault in fsync:error=EIO pwrite64:error=ENOSPC mkdirat:error=EROFS renameat2:error=EROFS \
  fsync:signal=KILL pwrite64:signal=KILL; do
  n=1
  while rm -rf home && mkdir home && with_fault "${fault%%:*}" "${fault#*:}" $n open shot home/desk; do
    case $fault in
      *KILL) [ ! -e home/desk ] || expect_opened home/desk ;;
      *) [ $code = 1 ] && [ ! -s out ] && [ -z "$(ls -A home)" ] || die "$fault at $n: $(ls -A home)" ;;
    esac
    n=$((n + 1))
  done
  [ $n -gt 1 ] || die "$fault was never injected"
  expect_opened home/desk
done
