// What a save does when the artist's files change while it's under way. It has three parts:
// 1. Before the files are compared or copied, once any wait is over, `refresh` takes them as they
//    then are. However often they changed until then, that costs the save nothing.
// 2. If they change as they're read again, or as `copy_files` runs, the attempt fails with
//    `Changed`. That's no folder's fault, so `try_folder` doesn't let the save go on to the next
//    one.
// 3. `try_twice` then starts the save over, from the project.
import io
import ./bundles
import ./messages { warn }
import ./snapshots { Snapshot }
import ./sources

pub data Changed { problem: LogLine? = none }  // why they couldn't be read again

pub Changed is Shown {
  fn text(self) -> LogLine { @problem else "the files kept changing as they were read" }
}

// Makes sure that the files are as they were before they were read, so that they stood together.
// If they've changed, it reads them again, as a new save.
pub fn refresh(edit snapshot: Snapshot) {
  claim if succeeds {
    last sources.Sources.are_unchanged(files) returned true and identical(files, snapshot.files)
  }

  claim before snapshots.read(request, _) { identical(request, old snapshot.request) }
  claim identical(snapshot.request, old snapshot.request)
  claim identical(snapshot, old snapshot)
    or any snapshots.read returned again { identical(snapshot, again) }

  if snapshot.files.are_unchanged() { return }
  snapshot = snapshots.read(snapshot.request, snapshot.record.saved_at) catch e {
    fail Changed { problem: "{e}" }
  }

  if not snapshot.files.are_unchanged() { fail Changed {} }
}

// Runs a copy of the snapshot's files. If that fails as it would for a change, and they have
// changed, it fails with `Changed` instead.
pub fn copy_files<R, E>(
  snapshot: Snapshot,
  deposit: fn() -> R fails E | io.Error | bundles.Mismatch,
) -> R {
  deposit() catch e {
    may_be_change = match e {
      bundles.Mismatch(_) => true
      // A file is busy if it's replaced or removed just as it's opened.
      io.Error(cause) => bundles.counts_as_edit(cause) or cause.reason is :busy
      else => false
    }

    if may_be_change and not snapshot.files.are_unchanged() { fail Changed {} }
    fail e
  }
}

// Runs an attempt to save in one folder. If the folder is at fault, it says why and returns none.
pub fn try_folder<R, E: Shown>(folder: LogLine, attempt: fn() -> R fails E | Changed) -> R? {
  attempt() catch e {
    if e is Changed(changed) { fail changed }
    warn("can't save in {folder}: {e}")
    none
  }
}

// There's no third try, since files that never rest would get no end.
pub fn try_twice<R, E>(save: fn() -> R fails E | Changed) -> R {
  save() catch Changed(_) { save() }
}
