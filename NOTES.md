# Notes

## Rules that must always hold
1. If any of my folders can take my save, it's saved, in the first one that can.
2. If I'm told "saved" or "already saved", one folder holds my scene and all its companions as they
   stood together, however I named the scene, and synced. An attempt in which any sync failed
   doesn't count.
3. Nobody ever sees half of a save.
4. No version is ever overwritten, and my save never becomes the latest on top of a colleague's
   version that was added after the one that it came from. Unless clocks are wrong, it never becomes
   the latest on top of newer work, mine or a colleague's, even after a restore from a backup. A
   save is as new as its command, or its files' last edit if that's later, even if it's from a
   working folder that I haven't touched.
5. Each of my stranded saves comes home once, and those of a scene that can be read come in the
   order that I made them. But if the clock goes back while an earlier save is out of reach, or
   catches up with one while a later save is under way, the two can come in the wrong order.
6. A fallback copy stays until the project's copy is synced and its bytes are verified. If I copied
   it home by hand, and that version's sync fails or is cut short, it stays after that too.
7. My save never goes on top of an edited latest version that it didn't come from. Unless I give
   `--from`, a save from my working folder never goes straight on top of a version that has changed
   since I opened it.
8. My working folder appears whole or not at all, and opening never changes or removes anything of
   mine. If I'm told "opened", without "edited" or "by hand", it has exactly that save's files and
   bytes.
9. Only `--if-changed` compares or skips a save, and it never skips work that has changed since the
   last save that's in reach, even if the sizes and dates are the same.
10. To learn my account's name, it may read /etc/passwd and run `/usr/bin/id -un`. It runs no other
    program.

## Other rules
**Names and folders**
- The user is $USER if that's set, and otherwise the account's name, or its number if it has none.
  If `id` can't be run or takes over 30 s, the run warns and uses the number.
- A folder without `init`'s marker counts as a missing project, since an unmounted share looks so. A
  scene's folder in the project can't be a link. Its saves stay stranded, and `return` says why.
- If the current directory is gone, a relative path to the project is taken to start from $PWD. With
  no $PWD either, nothing is saved.
- A fallback needs no marker, and one that's missing is passed over and never created. `status` and
  `return` mention it, and any save for another project, which is left alone. Neither changes their
  exit codes, which are 1 if something can't be read or a save of this project isn't home.
- Runs take turns at a scene in the project. One that has waited 30 s takes the project as failed. A
  save may wait twice if it has stranded ones to bring home. `--if-changed` waits up to 30 s more,
  and then compares anyway. `history` and `open` don't wait.
- A killed run's hidden draft is removed by the next save or return that writes to that folder, and
  a sync that fails there counts as any other does. A disk that can't sync folders at all is taken
  to need no such sync.
- If standard output is closed or full, `save`, `open` and `return` go on, with the same exit code,
  and tell standard error what they couldn't print.

**A save's files**
- A companion below the scene's folder keeps its relative path, whichever links the two folders are
  named by. Any other goes beside the scene. Only names and bytes are kept: not modes, times or
  empty folders. A companion that's a link to a file goes by the link's name and folder.
- A scene that's named by a link is saved as if I'd named the file itself, but under the link's
  name. A folder that's saved with it has the file under its own name too. The link's folder only
  places a companion that isn't below the file's, and is only my working folder if the file's has no
  hidden file.
- If a companion folder or a working folder holds one of the given fallbacks, the project, or this
  scene's folder in it, the saves that are kept there are left out, with a warning.
- A save is refused before any folder is tried if a companion is missing, if a folder that's saved
  has a link or a pipe in it, or if two files, or a file and a folder, would have one name.
- If my files change while a save waits, brings stranded ones home or tries another folder, it takes
  them as they then are. It may be refused if they change as they're first read. A change as they're
  read again or copied, or as the latest version is checked just before that, gets one more try.

**Which version a save becomes**
- A new scene comes from v000. Names that aren't like v003 or v003-side1 are ignored, and a version
  is called by its folder's name. If two have one number, as V2 and v002 do, both are listed and
  checked, and `open` prefers v002.
- A version with no readable record, with another scene's, or with the same record as another, was
  made by hand. It counts as a colleague's, and has no time.
- Direct or coming home, a save goes to the side if it came from a side version or from one beyond
  the latest, or if it gets to the project after my own later one. A slow save that has just the
  same files as that one goes on top.
- For rule 7, the latest version is compared with its record, or else with just the files that were
  opened. If one is changed or missing, the save goes to the side, and standard error names the
  version and says "edited". Extra files don't count. A folder that's opened from a stranded save
  takes that save's `--from` and its comparison, and one that was given `--from` has none to hand
  on.
- A version's record or file that can't be read for a lasting reason, such as its permissions or a
  link in its place, counts as missing. Any other failure is the project's, so the save is stranded,
  or stays so.
- A stranded save goes to the side if the version that it came from was saved after it, by the times
  in `history`. Standard error names the version and says "later". So does a direct save, unless
  that time is in the future. Neither does if the version's record lists just what was opened.

**Coming home**
- Newer saves don't wait for an older one that's damaged or can't be read. They do wait if it's the
  project that can't take the older one.
- A save is known to be home by its record. If that's lost while the fallback copy is still there,
  the save comes home again. Only a run that adds its version or removes its copy prints "is home".
- A fallback copy that has been edited is kept and reported, and doesn't come home. One that's
  edited as it's being removed gets its name back, and keeps it through a power cut.
- A copy comes home and is kept if it has an extra file, or if the version has the wrong bytes. If a
  new save takes a file from it, it's left for the next run to remove.
- A run that finds a save's version already there, whoever put it there, writes a note named
  sync-failed-… in the fallback copy, syncs the version, and deletes the note. If a sync fails, it
  says so. If the note is left, it says what to do, and each copy of the save that's found with it
  is kept until somebody deletes it. If it can't be written, the version isn't synced, the copy is
  kept, and `return` and `save` both say so. A run that adds a version writes no note, so if it's
  killed, the next finishes unaided.
- While such a copy has an extra file or a note, no run reads it or its version to confirm it.
  `return` exits with 1, and names the copy, the version and that file, once under `--every`. A
  `save` says nothing of it. Once the file is gone, the next run removes the copy.

**`history` and `open`**
- `history` lists versions by number, each main one before its sides, by their records alone, and
  then everyone's stranded saves of the scene. It exits with 1 where `status` would, if the project
  can't be read, or if there's nothing to list.
- My newest save is the one that was stamped last, by the records, except that a main version that's
  stamped in the future is older than any save that came from it or from a later one. `open` tells
  me if it's a side version. It warns of a folder that it can't read, and goes by the rest.
- If a save doesn't match its record, `open` gives all its files but the record and a working
  folder's hidden file, and fails if one is a link or can't be read.
- `open` leaves no folder if there's no file to open, if anything has the folder's name, if the
  folder above it is missing, if it would be inside a save or pass for one, or if the save changes
  or goes home as it's copied. It may be elsewhere in the project or a fallback.
- If a new working folder's name can't be synced, `open` removes it again, unless I've already
  worked in it. If that can't be synced either, it stays as a hidden draft.
- The hidden file is `.homeward-opened.json`. No save changes it, and a file of that name is left
  out of every save, at any depth, even if it's named. It's refused as the scene's file, and a
  version whose record lists it at the top can't be opened.
- A working folder knows its project by the path that `open` was given, and by where that led. If
  the project or the scene's name differs, or the hidden file can't be read, a save warns, and goes
  on as from any other folder.

**`--if-changed`**
- It compares my last save from the same version, whether that's main, side or stranded, or the
  version itself if I've made none. My last save is the one that was stamped last. But a version
  that's stamped in the future is older than a stranded save, and a side one than a later side one.
- It only says "already saved" if that save's record lists just my files, and they read back from
  it. Extra files in the save don't count. Two runs that find a change at once both save it.
- It goes by the folders in reach, or an unplugged stick would fill the project with copies. When it
  says "already saved", standard error names each fallback that's missing. If none of the versions
  can be read, it goes by my stranded saves.
- If it can't tell, it saves, and standard error says why. That's so if a fallback that's there
  can't all be read, if only some of the versions can, or if the save to compare was made by hand,
  has a note in a copy, doesn't read back or fails a sync. With no version in reach, it's also so if
  I've no stranded save, or the last has an extra file and so may have come home long ago.
- It syncs the last save and its name before it says "already saved". If a version's fallback copy
  is still there, it reads both, and syncs only the copy. If a fallback is missing, and so may have
  that copy, it syncs only the version's name, so files that were just moved there by hand could be
  lost in a power cut.
