// Makes one save, in the first folder that can hold it.
import cli
import uuid
import ./bundles
import ./fallbacks
import ./history { Origin, Stamp }
import ./messages { warn }
import ./projects
import ./records { Digests, Record, SceneName }
import ./sources { Sources }
import ./versions { Version }

pub fn new_record(
  project: Str,
  scene: SceneName,
  artist: Str,
  came_from: Version,
  opened_files: Digests?,
  files: Sources,
) -> Record {
  now = Clock.now()
  stamp = Stamp.of(now.micros()) else 0  // A clock that's before 1970 mustn't stop a save.
  Record {
    id: uuid.v4(Random.bytes(16)),
    project,
    scene,
    origin: Origin { artist, stamp, came_from },
    saved_at: now,
    files: files.digests(),
    opened_files,
  }
}

// Pass only the saves that this one has to follow. A stamp from a clock that was ahead is handed on
// to the save, which then looks newer than any later one that can't see it.
fn stamp_after(edit origin: Origin, earlier: [Origin]) {
  origin.stamp = history.stamp_after(earlier, origin.artist, origin.stamp)
}

pub type Saved = at_home(Version) | stranded(path: Text)

pub data NoFolderLeft {}

pub NoFolderLeft is Shown {
  fn text(self) -> LogLine { "no folder could hold the save" }
}

spec fn is_restamped(later: Record, first: Record) -> Bool {
  later.origin.stamp >= first.origin.stamp
    and later == Record { ..first, origin: Origin { ..first.origin, stamp: later.origin.stamp } }
}

// Only a forged record has the largest stamp.
spec fn is_after(save: Origin, other: Origin) -> Bool {
  other.artist != save.artist or other.stamp < save.stamp or other.stamp == Int.max_value()
}

// Every attempt has the same record. So if a failed one can't be taken back, the two copies are
// still one save, which comes home once.
pub fn save(project: Path, spares: [cli.File], take record: Record, files: Sources) -> Saved {
  // It reports success exactly when a folder has taken the save, and it tries no more after that.
  claim succeeds == (bundles.deposit returned _)
  claim before bundles.deposit { not bundles.deposit returned _ }

  // It only gives up once it has tried the project and every fallback.
  claim before fallbacks.strand { save_at_home failed }
  claim if fails {
    save_at_home called and fallbacks.strand.calls.size == spares.size
  }

  // The fallbacks are tried in the order given, each once the one before it has failed.
  claim before fallbacks.strand(path, _, _) {
    turn = fallbacks.strand.calls.size
    turn < spares.size
      and identical(path, spares[turn].path())
      and fallbacks.strand never returned _
  }

  // The result says where the save is.
  claim if succeeds {
    match result {
      :at_home(version) => any save_at_home returned added { added == version }
      :stranded(path) => any fallbacks.strand returned stored { stored == path }
    }
  }

  // Each attempt is of this save, and only its stamp may differ.
  claim before bundles.deposit(_, _, attempt, _) { is_restamped(attempt, old record) }

  // It's stamped later than each of the artist's saves of the scene that it found in the fallbacks.
  claim before bundles.deposit(_, _, attempt, _) {
    any fallbacks.discover returned findings {
      every stranded in findings.saves {
        stranded.record.scene != attempt.scene or is_after(attempt.origin, stranded.record.origin)
      }
    }
  }

  // A fallback that can't be read mustn't stop the save. The clock then has to keep the order.
  waiting = fallbacks.discover(spares).saves.filter(each => each.record.scene == record.scene)
  stamp_after(edit record.origin, waiting.map(each => each.record.origin))

  {
    return :at_home(save_at_home(project, edit record, files))
  } catch e {
    warn("can't save in the project: {e}")
  }

  for spare in spares {
    path = fallbacks.strand(spare.path(), record, name => files.open(name)) catch e {
      warn("can't save in a fallback: {e}")
      continue
    }

    return :stranded(path)
  }

  fail NoFolderLeft {}
}

fn save_at_home(project: Path, edit record: Record, files: Sources) -> Version {
  claim if succeeds { bundles.has_no_failed_sync() }

  // It's stamped later than each of the artist's main versions since the one that was opened, too.
  claim before projects.Scene.add(scene, attempt, _, _) {
    every entry in scene.history {
      is_since = entry.version.side == 0 and entry.version.number > attempt.origin.came_from.number
      if is_since and entry.origin is some(other) { is_after(attempt.origin, other) }
    }
  }

  var scene = projects.lock_scene(projects.open(project), record.scene)
  stamp_after(edit record.origin, history.origins_since(scene.history, record.origin.came_from))
  scene.add(record, :direct(Clock.now()), name => files.open(name))
}
