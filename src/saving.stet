// Makes one save, in the first folder that can hold it.
import cli
import uuid
import ./bundles
import ./fallbacks
import ./history { Origin, Stamp }
import ./messages { warn }
import ./projects
import ./records { Record, SceneName }
import ./sources { Sources }
import ./versions { Version }

pub fn new_record(
  project: Str,
  scene: SceneName,
  artist: Str,
  came_from: Version,
  files: Sources,
) -> Record {
  now = Clock.now()
  stamp = Stamp.of(now.micros()) else 0  // A clock that's before 1970 mustn't stop a save.
  Record {
    id: uuid.v4(Random.bytes(16)),
    project,
    scene,
    origin: Origin { artist, stamp, came_from },
    saved_at: now,
    files: files.digests(),
  }
}

fn stamp_after(edit origin: Origin, earlier: [Origin]) {
  origin.stamp = history.stamp_after(earlier, origin.artist, origin.stamp)
}

pub type Saved = at_home(Version) | stranded(path: Text)

pub data NoFolderLeft {}

pub NoFolderLeft is Shown {
  fn text(self) -> LogLine { "no folder could hold the save" }
}

// Every attempt has the same record. So if a failed one can't be taken back, the two copies are
// still one save, which comes home once.
pub fn save(project: Path, spares: [cli.File], take record: Record, files: Sources) -> Saved {
  // It reports success exactly when a folder has taken the save, and it tries no more after that.
  claim succeeds == (bundles.deposit returned _)
  claim before bundles.deposit { not bundles.deposit returned _ }

  // It only gives up once it has tried the project and every fallback.
  claim before fallbacks.strand { save_at_home failed }
  claim if fails {
    save_at_home called and fallbacks.strand.calls.size == spares.size
  }

  // A fallback that can't be read mustn't stop the save. The clock then has to keep the order.
  stamp_after(edit record.origin, fallbacks.discover(spares).saves.map(each => each.record.origin))

  {
    return :at_home(save_at_home(project, edit record, files))
  } catch e {
    warn("can't save in the project: {e}")
  }

  for spare in spares {
    path = fallbacks.strand(spare.path(), record, name => files.open(name)) catch e {
      warn("can't save in a fallback: {e}")
      continue
    }

    return :stranded(path)
  }

  fail NoFolderLeft {}
}

fn save_at_home(project: Path, edit record: Record, files: Sources) -> Version {
  claim if succeeds { bundles.has_no_failed_sync() }

  var scene = projects.lock_scene(projects.open(project), record.scene)
  stamp_after(edit record.origin, scene.history.filter_map(entry => entry.origin))
  scene.add(record, name => files.open(name))
}
