// Makes one save, in the first folder that can hold it. changes.stet says what happens if the files
// change meanwhile.
import ./bundles
import ./changes
import ./fallbacks { Stranded }
import ./projects
import ./records { Record }
import ./scenes
import ./snapshots { Snapshot, is_in_order, is_restamped }
import ./versions { Version }

pub type Saved = at_home(Version) | stranded(path: Text)

pub data NoFolderLeft {}

pub NoFolderLeft is Shown {
  fn text(self) -> LogLine { "no folder could hold the save" }
}

pub fn save(edit snapshot: Snapshot) -> Saved {
  // It only starts over if the files have changed, and it's still what the artist asked for.
  claim before try_each_folder(asked) {
    identical(asked.request, old snapshot.request)
      and (try_each_folder never called or try_each_folder failed changes.Changed(_))
  }

  claim succeeds == (try_each_folder returned _)
  claim if succeeds {
    any try_each_folder returned saved { saved == result }
  }

  changes.try_twice(() => try_each_folder(edit snapshot))
}

// Every attempt has the same record, unless the files have changed. So if a failed one can't be
// taken back, the two copies are still one save, which comes home once.
fn try_each_folder(edit snapshot: Snapshot) -> Saved {
  // It reports success exactly when a folder has taken the save, and it tries no more after that.
  claim succeeds == (bundles.deposit returned _)
  claim before bundles.deposit { not bundles.deposit returned _ }

  // It only gives up on the folders once it has tried the project and every fallback.
  claim before save_in_fallback { save_at_home failed }
  claim if not fails changes.Changed and fails {
    save_at_home called
      and save_in_fallback.calls.size == old snapshot.request.fallback_folders.size
  }

  // The fallbacks are tried in the order given, each once the one before it has failed.
  claim before save_in_fallback(path, _, _) {
    (fallback_folders, turn) = (old snapshot.request.fallback_folders, save_in_fallback.calls.size)
    turn < fallback_folders.size
      and identical(path, fallback_folders[turn].path())
      and save_in_fallback never returned _
  }

  // The result says where the save is.
  claim if succeeds {
    match result {
      :at_home(version) => any save_at_home returned added { added == version }
      :stranded(path) => any save_in_fallback returned stored { stored == path }
    }
  }

  // Each attempt is of this save or of its files as they were read again, with a stamp no earlier.
  claim before bundles.deposit(_, _, attempt, _) {
    is_restamped(attempt, old snapshot.record)
      or any snapshots.read returned again { is_restamped(attempt, again.record) }
  }

  claim identical(snapshot.request, old snapshot.request)

  // It's stamped after the artist's earlier saves of the scene that it found in the fallbacks.
  claim before bundles.deposit(_, _, attempt, _) {
    any fallbacks.discover returned findings {
      every stranded in findings.saves {
        stranded.record.scene != attempt.scene or is_in_order(attempt, stranded.record)
      }
    }
  }

  // A fallback that can't be read mustn't stop the save. The clock then has to keep the order.
  fallback_folders = snapshot.request.fallback_folders
  found = fallbacks.discover(fallback_folders).saves
  waiting = records_of(found, snapshot.record.scene)

  at_home = changes.try_folder("the project", () => save_at_home(edit snapshot, waiting))
  if at_home is some(version) { return :at_home(version) }

  for fallback in fallback_folders {
    invariant identical(snapshot.request, old snapshot.request)
    invariant is_restamped(snapshot.record, old snapshot.record)
      or any snapshots.read returned again { is_restamped(snapshot.record, again.record) }

    stranded = changes.try_folder(
      "a fallback",
      () => save_in_fallback(fallback.path(), edit snapshot, waiting),
    )
    if stranded is some(path) { return :stranded(path) }
  }

  fail NoFolderLeft {}
}

fn records_of(saves: [Stranded], scene: Str) -> List<read Record> {
  from saves
  claim every save in saves {
    if save.record.scene == scene {
      any kept in result { identical(kept, save.record) }
    }
  }

  var records = List<read Record>()
  for save in saves {
    if save.record.scene == scene { records.push(save.record) }
  }

  records
}

fn save_at_home(edit snapshot: Snapshot, waiting: [read Record]) -> Version {
  claim if succeeds { bundles.has_no_failed_sync() }
  claim identical(snapshot.request, old snapshot.request)

  // The files are listed again once the wait for the scene's lock is over.
  claim before changes.refresh { scenes.lock_scene returned _ }
  claim before bundles.deposit { changes.refresh returned _ }

  // It's stamped after the artist's earlier main versions since the one that was opened, too.
  claim before scenes.Scene.add(scene, attempt, _, _) {
    every each in scene.stored {
      is_since = each.version.side == 0 and each.version.number > attempt.origin.came_from.number
      if is_since and each.record() is some(other) { is_in_order(attempt, other) }
    }
  }

  project = projects.open(snapshot.request.project.path())
  var scene = scenes.lock_scene(project, snapshot.record.scene)
  changes.refresh(edit snapshot)
  snapshot.stamp_after(waiting + scene.records_since(snapshot.record.origin.came_from))
  changes.copy_files(snapshot, () => {
    scene.add(snapshot.record, :direct(Clock.now()), name => snapshot.files.open(name))
  })
}

fn save_in_fallback(path: Path, edit snapshot: Snapshot, waiting: [read Record]) -> Text {
  claim before bundles.deposit { changes.refresh returned _ }

  // Unless the files have changed, it tries this folder once, and the result is that attempt's.
  claim before fallbacks.strand(folder, _, _) { identical(folder, path) }
  claim fails changes.Changed or fallbacks.strand.calls.size == 1
  claim if succeeds {
    any fallbacks.strand returned stored { stored == result }
  }

  changes.refresh(edit snapshot)
  snapshot.stamp_after(waiting)
  changes.copy_files(
    snapshot,
    () => fallbacks.strand(path, snapshot.record, name => snapshot.files.open(name)),
  )
}
