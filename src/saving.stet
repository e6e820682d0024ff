// Makes one save.
import uuid
import ./history { Origin, Stamp }
import ./projects
import ./records { Record, SceneName }
import ./sources { Sources }
import ./versions { Version }

pub fn new_record(
  project: Str,
  scene: SceneName,
  artist: Str,
  came_from: Version,
  files: Sources,
) -> Record {
  now = Clock.now()
  stamp = Stamp.of(now.micros()) else 0  // A clock that's before 1970 mustn't stop a save.
  Record {
    id: uuid.v4(Random.bytes(16)),
    project,
    scene,
    origin: Origin { artist, stamp, came_from },
    saved_at: now,
    files: files.digests(),
  }
}

fn stamp_after(edit origin: Origin, earlier: [Origin]) {
  origin.stamp = history.stamp_after(earlier, origin.artist, origin.stamp)
}

pub fn save_at_home(project: Path, edit record: Record, files: Sources) -> Version {
  var scene = projects.lock_scene(projects.open(project), record.scene)
  stamp_after(edit record.origin, scene.history.filter_map(entry => entry.origin))
  scene.add(record, name => files.open(name))
}
