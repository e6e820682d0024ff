# Reviews

## 2027-01-08, of cc99bbf
I read all the code and tried the built program with: odd and non-UTF-8 names; damaged records;
links; read-only and unreadable folders; a fallback inside a working folder; 100,000 companions;
1,500 stranded saves; about 6,400 runs with a failed system call or a kill; and three artists, two
`return`s and an `open` at once while the project came and went. Nothing that had been saved was
lost, overwritten or brought home twice. I didn't try power cuts, a changed clock or a real share.

Each case starts with README.md's work/, usb/ and `init`. `h` is `homeward -p film -f usb`.

### Bugs, worst first
**1. If the scene's file is named by a link, companions are misplaced or left out, with no warning.**

    mkdir current; ln -s ../work/shot.blend current/shot.blend
    h save current/shot.blend work/maps/oak.png     # saved shot as v001

v001 should have maps/oak.png. NOTES.md says that a link on the command line is followed, and that a
companion below the scene's folder keeps its path "whichever links the two are named by". It has
oak.png at the top, so the scene's relative reference is broken. A link to the folder works.

It's worse with a working folder:

    h save work/shot.blend work/maps; h open shot desk
    ln -s desk/shot.blend shot.blend
    echo elm > desk/maps/oak.png; h save shot.blend --if-changed    # saved shot as v002
    echo ash > desk/maps/oak.png; h save shot.blend --if-changed    # shot is already saved as v002

Both runs should save the whole of desk, from v001, or at least warn as other saves do that aren't
"saved as a working folder". v002 is from v000, has only shot.blend, and is the latest version.
Neither edit is saved, and both runs exit with 0 and nothing on standard error.

**2. `--if-changed` skips a change if my last version can't be read for its permissions.** Run this
without root's right to read everything:

    h save work/shot.blend work/maps                                        # v001
    echo B > work/shot.blend; h save work/shot.blend work/maps --from v001  # v002
    echo C > work/shot.blend; h save work/shot.blend work/maps --from v001  # v003
    chmod 000 film/shot/v003
    echo B > work/shot.blend; h save work/shot.blend work/maps --from v001 --if-changed

It should save. The ticket says that going back to older contents is a change, and that it saves if
it can't tell. NOTES.md says that it can't tell "if only some of the versions can" be read, and it
does save if a stranded save is unreadable in this way. It printed "shot is already saved as v002",
and exited with 0. v002 does hold the files. (Another line of NOTES.md makes such a version a
colleague's. If that's meant to apply here too, the first line is wrong.)

**3. `open` into the scene's folder fails if anyone saves that scene meanwhile.**

    head -c 600M /dev/zero > work/maps/big; h save work/shot.blend work/maps
    h open shot film/shot/desk &
    h save work/shot.blend --from v001 --artist bob    # once film/shot/.homeward-tmp-… is there

Both should succeed. A working folder may be inside the project, and NOTES.md only has a killed
run's draft removed. `open` exited with 1: `NOT OPENED: "film/shot/.homeward-tmp-…/maps/big": no
such file or folder`, after two lines from the runtime about lost writes. Nothing was lost, and the
same `open` works alone.

### For the owner to decide
I saw each of these. They follow the ticket or NOTES.md, or neither speaks of them, but they could
hurt.
- **An untouched working folder on a timer buries real work.** Open v001 into d1 and d2, edit d2, and
  run `save --if-changed` in each, twice. That makes v002 to v005, and the latest has v001's
  contents. A forgotten timer in d1 does this after every save from d2.
- **A working folder that isn't recognized saves the scene alone.** If its hidden file is damaged,
  or the project has a new path, `save desk/shot.blend` makes a latest version with no companions,
  and exits with 0. It warns, but not that companions were left out.
- **`--if-changed` misses a later save in a folder that's away** (the open question in NOTES.md).
  Strand B on a stick, unplug it, and go back to v001's contents: "already saved as v001". `return`
  then makes B the latest. The same happens with the project away and an older save on the stick.
- **One unreadable stranded save turns `--if-changed` off, with no word of why,** even if it's a
  colleague's save of another scene in a shared fallback. Every run then adds a copy.
- **Memory grows with a scene's history.** With 10,000 companions and 500 versions from a working
  folder (I made these by copying a record), `save --if-changed` and `open` took about 3.6 GB and 5
  to 8 s, and `history` 1.7 GB. With two versions a save took 20 MB. A timer can get there in weeks.
- **`open` leaves out a file that was added to a version by hand,** and doesn't say so.
- **A save that was stranded through a link to the project isn't brought home by its real path.**
  `return` mentions it and exits with 0. `open` and `--if-changed` pass over it in silence.
- **If the project comes back during a large save,** that save can get there first. My stranded ones
  then become side versions, though no colleague has saved.
- **While the project can't take a save's bytes, `return --every` starts the copy again and prints a
  new line at each poll.** A missing project is only reported once.

## 2027-01-08, a second look, of 88320dd
The code is as it was above, so those findings still stand. I read it all, and tried what that
review didn't: files added during a save; overlapping saves by one artist; a project restored from a
backup, pruned, or deleted in mid-save; a timer's bare environment; closed and full outputs;
signals; a file-size limit; systems without locks or newer calls (by injected errors); records cut
short, with `..` or stamped in the future; nested working folders; a 4.2 GB file; 10,000 folders;
and 1,100 levels of them. Nothing that had been saved was lost, overwritten or brought home twice.
I didn't try power cuts, a really changed clock or a real share.

Each case starts as above.

### Bugs, worst first
**1. A save can have the new scene without its new companion, and report success.** The artist works
on while a `save` is bringing a stranded one home:

    head -c 600M /dev/zero > work/maps/big
    mv film away; h save work/shot.blend work/maps; mv away film
    h save work/shot.blend work/maps &
    # once film/shot/.homeward-tmp-… is there:
    echo elm > work/maps/elm.png; echo "uses maps/elm.png" > work/shot.blend

v002 should have the old scene, or the new scene and elm.png, or else be refused. Rule 2 says that
"saved" means the scene and all its companions, and NOTES.md refuses a save whose companion changes
meanwhile. It printed "saved shot as v002", with no warning. v002 has the new scene and no elm.png,
which work/ never did. The window was seconds here, and grows with what the outage left stranded.

**2. After a restore from a backup, a stranded save goes on top of a colleague's newer version.**

    h save work/shot.blend work/maps; cp -a film backup                     # v001
    echo A2 > work/shot.blend; h save work/shot.blend work/maps --from v001 # v002
    rm -r film                                                              # the server dies
    echo A3 > work/shot.blend; h save work/shot.blend work/maps --from v002 # stranded
    mv backup film
    echo bob > work/shot.blend; h save work/shot.blend work/maps --from v001 --artist bob  # v002
    h return

It should be a side version. SPEC.md says so "if a colleague has saved since", and so does rule 4.
Bob's v002 was made after my save, as `history` shows, so mine can't have come from it. It printed
"shot is home as v003", with no warning, and the latest version has none of Bob's work. The same
save from a working folder, without `--from`, does go to the side.

**3. Where $USER isn't set, as it may not be for a timer, an artist becomes their own colleague.**

    h save work/shot.blend work/maps; h open shot desk
    echo B > desk/shot.blend
    env -u USER homeward -p film -f usb save desk/shot.blend --if-changed   # v002
    echo C > desk/shot.blend; h save desk/shot.blend                        # v001-side1

The last should be v003, since one user on one host made them all, and NOTES.md says that the artist
is `user@host`. The timer's save is by `0@host` and the others by `root@host`, even with $LOGNAME
set. So every later save by hand from desk goes to the side. If the timer's save is stranded, `open`
gives v001 with no word of it, and `save` doesn't bring it home first.

**4. If two of my saves overlap, the earlier can become the latest, on top of my newer work.**

    h save work/shot.blend work/maps; h open shot d1; h open shot d2
    head -c 1G /dev/zero > d1/maps/big; echo older > d1/shot.blend
    h save d1/shot.blend &
    sleep 0.3; echo newer > d2/shot.blend; h save d2/shot.blend; wait

"newer" should be the latest, by rule 4, as it would be if "older" had been stranded. "newer" is
v002 and "older" is v003, and `history` gives v003 the earlier time. One folder and a timer will do:

    h save work/shot.blend work/maps; h open shot desk
    flock film/shot/.homeward-lock sleep 2 &    # stands for a colleague's long save
    sleep 0.2; h save desk/shot.blend --if-changed &
    sleep 0.5; echo elm > desk/maps/elm.png; h save desk/shot.blend; wait

In 4 runs of 8, v002 had elm.png, and the timer then added a v003 without it. Nothing warned.

### For the owner to decide
I saw each of these.
- **A timer that logs into its working folder saves nothing in an outage.** With
  `h save desk/shot.blend --if-changed >> desk/save.log 2>&1`, every run adds a version while the
  project is there. Once it's away, the program's own warning changes the log, and every run ends in
  "NOT SAVED: no folder could hold the save", though usb is fine. Only the log and exit code say so.
- **A scene in a subfolder of a working folder is saved alone, with no warning.** Move desk/shot.blend
  into desk/scenes, and save it. The new latest version is from v000 and has no companions, and
  `--if-changed` says "already saved" after one is edited. A version that was made by hand with that
  layout opens well, and its save is v000-side1, with just the scene.
- **Two different scenes with one file name become one.** seq1/shot.blend is v001, and
  seq2/shot.blend goes on top as v002, with no warning.
- **Deleting old versions, as one might in a full project, lets a stale folder bury a colleague's
  work.** I open v001, Bob saves v002, and I save v003 from that. With v002 deleted, a save from the
  old folder is v004, where it would have gone to the side.
- **One save from a clock that was ahead affects the later ones from that version** (I edited its
  stamp). In the next outage my newest work is stranded and comes home as a side version, and `open`
  gives the older work with no warning, both before and after. README.md names the gap, but not that
  `open` is silent.
- **A v000 that was made by hand isn't protected.** My save with no `--from` goes on top of it as
  v001. Any other number would send mine to the side.
- **If a fallback is named by a link, the link's name is synced and the folder's isn't** (by strace).
  README.md says that it's proved that the folder's own name is. It only matters for a folder that
  was made just before a power cut.
