# Notes

## Rules that must always hold
1. If any of my folders can take my save, it's saved, in the first one that can.
2. If I'm told "saved" or "already saved", one folder holds my scene and all its companions as they
   stood together, however I named the scene, and synced. An attempt in which any sync failed
   doesn't count.
3. Nobody ever sees half of a save.
4. No version is ever overwritten, and my save never becomes the latest on top of a colleague's
   version that was added after the one that it came from. Unless clocks are wrong, it never becomes
   the latest on top of newer work, mine or a colleague's, even after a restore from a backup. A
   save is as new as its command, or its files' last edit if that's later, even if it's from a
   working folder that I haven't touched.
5. Each of my stranded saves comes home once, and those of a scene that can be read come in the
   order that I made them. But if the clock goes back while an earlier save is out of reach, or
   catches up with one while a later save is under way, the two can come in the wrong order.
6. A fallback copy stays until the project's copy is synced and its bytes are verified.
7. If I copy a save home by hand, and that version's sync fails or is cut short, my fallback copy
   stays.
8. My save never goes on top of an edited latest version that it didn't come from.
9. My working folder appears whole or not at all, and opening never changes or removes anything of
   mine.
10. If I'm told "opened", without "edited" or "by hand", the folder has exactly that save's files
    and bytes.
11. Unless I give `--from`, a save from my working folder never goes straight on top of a version
    that has changed since I opened it.
12. `--if-changed` never skips work that has changed since the last save that's in reach, even if
    the sizes and dates are the same.
13. Without `--if-changed`, no save is skipped or compared with my last one.
14. To learn my account's name, it may read /etc/passwd and run `/usr/bin/id -un`. It runs no other
    program.

## Other rules
- A colleague is anyone with another artist name, which is `user@host` unless it's given. So one
  person on two machines counts as two.
- The user is $USER if that's set, and otherwise the account's name, or its number if it has none. A
  name that isn't in /etc/passwd comes from `/usr/bin/id`. If that can't be run or takes over 30 s,
  the run warns and uses the number. Earlier saves by a number, such as `0@host`, stay a
  colleague's.
- A direct save that has missed a colleague's version goes to the side, as a stranded one does.
- A save that gets to the project after the artist's own later one goes to the side too, whether it
  was stranded or only slow. A slow one that has just the same files goes on top.
- Newer saves don't wait for an older one that's damaged or can't be read. They do wait if it's the
  project that can't take the older one.
- A project is known by its path, so a save through a link belongs to the link. If that's pointed at
  another project, the save comes home there.
- A fallback needs no marker, so the empty mount point of an unplugged drive takes a save.
- A project that hangs doesn't count as failed. The save waits as long as the mount does.
- A scene's folder in the project can't be a link. Its saves stay stranded, and `return` says why.
- A folder without `init`'s marker counts as a missing project, since an unmounted share looks so.
- If the current directory is gone, a relative path to the project is taken to start from $PWD. With no
  $PWD either, nothing is saved, since the save couldn't say where its home is.
- A fallback that's missing is passed over and never created. `status` and `return` mention it, and
  it doesn't change their exit codes. Nor does a save for another project, which is left alone.
- A companion below the scene's folder keeps its relative path, whichever links the two folders are
  named by. Any other goes beside the scene. Only names and bytes are kept: not modes, times or
  empty folders. A companion that's a link to a file goes by the link's name and folder.
- A scene that's named by a link is saved as if I'd named the file itself, but under the link's
  name. A folder that's saved with it has the file under its own name too. The link's folder only
  places a companion that isn't below the file's, and is only my working folder if the file's has no
  hidden file.
- If a companion folder holds one of the given fallbacks, the project, or this scene's folder in it,
  the saves that are kept there are left out, with a warning.
- Nothing is saved if a companion is missing, or if a companion folder has a link or a pipe in it.
  A link on the command line is followed.
- If my files change while a save waits, brings stranded ones home or tries another folder, it takes
  them as they then are. It may be refused if they change as they're first read. A change as they're
  read again or copied, or as the latest version is checked just before that, gets one more try.
- If two files would have one name, or a file and a folder with files in it would, the save is
  refused before any folder is tried.
- A version with no readable record, with another scene's, or with the same record as another, was
  made by hand, and counts as a colleague's. Names that aren't like v003 or v003-side1 are ignored.
- Before a save, direct or coming home, goes on top of a latest main version that's later than its
  `--from`, that version is compared with its record. If a recorded file is changed or missing, it
  counts as a colleague's, and standard error names it and says "edited". Extra files don't count.
  Each save checks afresh, and only the latest.
- A version's record or file that can't be read for a lasting reason, such as its permissions or a
  link in its place, makes the version a colleague's. Any other failure counts as the project's, so
  the save is stranded, or stays so.
- A save from a side version, or from a version beyond the latest, becomes a side version. A new
  scene comes from v000, so its side versions are v000-side1 and so on.
- A stranded save goes to the side if the version that it came from, whoever's that is, was saved
  after it, by the times in `history`. Standard error names the version and says "later". So does a
  direct save, unless that time is in the future. Neither does if a working folder gave the version,
  and its record lists just what was opened. A version that was made by hand has no time.
- A save is known to be home by its record. If that version or its record is lost while the fallback
  copy is still there, the save comes home again.
- A fallback copy that has been edited is kept and reported, and doesn't come home. One with an
  extra file comes home, and is kept too. So is one whose version at home has the wrong bytes.
- A copy that's edited as it's being removed gets its name back, and keeps it through a power cut.
- Only a run that adds a save's version or removes its copy prints "is home".
- While a copy whose version is already there has an extra file or a note, no run reads either one
  to confirm it. `return` exits with 1, and names the copy, the version and that file, once under
  `--every`. A `save` says nothing of it. Once the file is gone, the next run removes the copy.
  Only `--if-changed` reads them meanwhile, if there's no note, to compare them.
- A save that takes a file from a stranded one brings that home, and leaves its fallback copy for
  the next run to remove.
- A run that finds a save's version already there writes a note named sync-failed-… in the fallback
  copy, syncs the version and its name, and deletes the note. If a sync fails, it says so. If the
  note is left, that copy is kept until somebody deletes it, since a later sync could succeed with
  the bytes lost. While the version is there, so is any other copy of the save that's found with it.
- If that note can't be written, the version isn't synced and the copy is kept. `return` and `save`
  both say so, and `return` exits with 1.
- A run that adds a version writes no note for it, so if it's killed, the next finishes unaided.
- If an earlier run added the version and left the copy, as it does for a stray file, and the run
  that then syncs it is killed, the note stays. Nothing tells that version from one copied by hand.
- If standard output is closed or full, `save`, `open` and `return` go on, with the same exit code,
  and tell standard error what they couldn't print.
- Runs take turns at a scene in the project. One that has waited 30 s takes the project as failed.
  A save that has stranded ones to bring home first may wait twice.
- A killed run's hidden draft is removed by the next save or return that writes to that folder. A
  sync that fails there disqualifies the folder for that save, as any other does. `open` clears out
  nothing, so a killed one's draft stays beside the working folder.
- `history` and `open` take no lock in the project, and call a version by its folder's name. If two
  folders have one number, as V2 and v002 do, `history` lists both, `open` prefers v002, and a save
  compares both with what was opened.
- `history` lists versions by number, each main one before its sides, and reads only their records.
  It exits with 1 where `status` would, if the project can't be read, or if there's nothing to list.
- My newest save is the one that was stamped last, by the records, except that a main version that's
  stamped in the future is older than any save that came from it or from a later one. `open` warns
  of a fallback or a project that it can't read, and goes by the rest.
- `open` gives only the recorded files of a save that matches its record. Of any other, it gives all
  but the record and a working folder's hidden file, and fails if one is a link or can't be read.
- A working folder may be inside the project or a fallback, and is all that `open` adds there. It's
  refused if it would be inside a version or a stranded save, or would pass for one.
- `open` exits with 1 and leaves no folder if there's no file to open, if anything has the folder's
  name, if the folder above it is missing, or if the save changes or goes home as it's copied.
- If a new working folder's name can't be synced, `open` removes it again, unless I've already
  worked in it. If that can't be synced either, it stays as a hidden draft.
- A working folder's hidden file is `.homeward-opened.json`. No save changes it, and a file of that
  name is left out of every save, at any depth, even if it's named. It's refused as the scene's
  file, and a version whose record lists it at the top can't be opened.
- A working folder knows its project by the path that `open` was given, and by where that led. If
  the project or the scene's name differs, or the hidden file can't be read, a save warns, and goes
  on as from any other folder.
- With no companions, a working folder is saved as a companion folder is, with or without `--from`.
- Before a save that took its `--from` from a working folder, direct or coming home, goes straight
  on top of that version, the files that were opened are compared. If one is changed, missing or
  can't be read for a lasting reason, the save goes to the side, and standard error names the
  version and says "edited". Extra files don't count, and nor does the version's record.
- A folder that's opened from a stranded save takes that save's `--from` and its comparison. A save
  that was given `--from` has no comparison to hand on.
- For `--if-changed`, my last save from a version is the one that was stamped last. But a version
  that's stamped in the future is older than a stranded save, and a side one than a later side one.
- It only says "already saved" if that save's record lists just my files, and they read back from
  it. Extra files in the save don't count. So if the save was edited, it saves, as it does if the
  save's record was copied into another version.
- It goes by the folders in reach, or an unplugged stick would fill the project with copies. When it
  says "already saved", standard error names each fallback that's missing.
- It can't tell if a fallback that's there can't all be read, if only some of the versions can, or
  if a copy of the last save has a note. Nor can it if the save to compare was made by hand or
  doesn't read back, or if the project can't be read and I've no stranded save. Whenever it can't
  tell, it saves, and standard error names what stopped it.
- If none of the versions can be read, it goes by my stranded saves. It can't tell if the last of
  them has an extra file, since that one may have come home long ago.
- It syncs the last save and its name before it says "already saved". If that fails, it says so, and
  saves. If a version's fallback copy is still there, it reads both, and syncs only the copy.
  If a fallback is missing, and so may have that copy, it syncs only the version's name.
- It waits up to 30 s more for a run that's at the scene in the project, and then compares anyway.
  Two runs that find a change at the same time both save it.
