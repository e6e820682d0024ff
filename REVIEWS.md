# Reviews

## 2027-01-08, of cc99bbf
I read all the code and tried the built program with: odd and non-UTF-8 names; damaged records;
links; read-only and unreadable folders; a fallback inside a working folder; 100,000 companions;
1,500 stranded saves; about 6,400 runs with a failed system call or a kill; and three artists, two
`return`s and an `open` at once while the project came and went. Nothing that had been saved was
lost, overwritten or brought home twice. I didn't try power cuts, a changed clock or a real share.

Each case starts with README.md's work/, usb/ and `init`. `h` is `homeward -p film -f usb`.

### Bugs, worst first
**1. If the scene's file is named by a link, companions are misplaced or left out, with no warning.**

    mkdir current; ln -s ../work/shot.blend current/shot.blend
    h save current/shot.blend work/maps/oak.png     # saved shot as v001

v001 should have maps/oak.png. NOTES.md says that a link on the command line is followed, and that a
companion below the scene's folder keeps its path "whichever links the two are named by". It has
oak.png at the top, so the scene's relative reference is broken. A link to the folder works.

It's worse with a working folder:

    h save work/shot.blend work/maps; h open shot desk
    ln -s desk/shot.blend shot.blend
    echo elm > desk/maps/oak.png; h save shot.blend --if-changed    # saved shot as v002
    echo ash > desk/maps/oak.png; h save shot.blend --if-changed    # shot is already saved as v002

Both runs should save the whole of desk, from v001, or at least warn as other saves do that aren't
"saved as a working folder". v002 is from v000, has only shot.blend, and is the latest version.
Neither edit is saved, and both runs exit with 0 and nothing on standard error.

**2. `--if-changed` skips a change if my last version can't be read for its permissions.** Run this
without root's right to read everything:

    h save work/shot.blend work/maps                                        # v001
    echo B > work/shot.blend; h save work/shot.blend work/maps --from v001  # v002
    echo C > work/shot.blend; h save work/shot.blend work/maps --from v001  # v003
    chmod 000 film/shot/v003
    echo B > work/shot.blend; h save work/shot.blend work/maps --from v001 --if-changed

It should save. The ticket says that going back to older contents is a change, and that it saves if
it can't tell. NOTES.md says that it can't tell "if only some of the versions can" be read, and it
does save if a stranded save is unreadable in this way. It printed "shot is already saved as v002",
and exited with 0. v002 does hold the files. (Another line of NOTES.md makes such a version a
colleague's. If that's meant to apply here too, the first line is wrong.)

**3. `open` into the scene's folder fails if anyone saves that scene meanwhile.**

    head -c 600M /dev/zero > work/maps/big; h save work/shot.blend work/maps
    h open shot film/shot/desk &
    h save work/shot.blend --from v001 --artist bob    # once film/shot/.homeward-tmp-… is there

Both should succeed. A working folder may be inside the project, and NOTES.md only has a killed
run's draft removed. `open` exited with 1: `NOT OPENED: "film/shot/.homeward-tmp-…/maps/big": no
such file or folder`, after two lines from the runtime about lost writes. Nothing was lost, and the
same `open` works alone.

### For the owner to decide
I saw each of these. They follow the ticket or NOTES.md, or neither speaks of them, but they could
hurt.
- **An untouched working folder on a timer buries real work.** Open v001 into d1 and d2, edit d2, and
  run `save --if-changed` in each, twice. That makes v002 to v005, and the latest has v001's
  contents. A forgotten timer in d1 does this after every save from d2.
- **A working folder that isn't recognized saves the scene alone.** If its hidden file is damaged,
  or the project has a new path, `save desk/shot.blend` makes a latest version with no companions,
  and exits with 0. It warns, but not that companions were left out.
- **`--if-changed` misses a later save in a folder that's away** (the open question in NOTES.md).
  Strand B on a stick, unplug it, and go back to v001's contents: "already saved as v001". `return`
  then makes B the latest. The same happens with the project away and an older save on the stick.
- **One unreadable stranded save turns `--if-changed` off, with no word of why,** even if it's a
  colleague's save of another scene in a shared fallback. Every run then adds a copy.
- **Memory grows with a scene's history.** With 10,000 companions and 500 versions from a working
  folder (I made these by copying a record), `save --if-changed` and `open` took about 3.6 GB and 5
  to 8 s, and `history` 1.7 GB. With two versions a save took 20 MB. A timer can get there in weeks.
- **`open` leaves out a file that was added to a version by hand,** and doesn't say so.
- **A save that was stranded through a link to the project isn't brought home by its real path.**
  `return` mentions it and exits with 0. `open` and `--if-changed` pass over it in silence.
- **If the project comes back during a large save,** that save can get there first. My stranded ones
  then become side versions, though no colleague has saved.
- **While the project can't take a save's bytes, `return --every` starts the copy again and prints a
  new line at each poll.** A missing project is only reported once.
