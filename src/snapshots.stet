// The artist's files as they stood together at one moment, and the record of that. A save may wait
// a long time for its turn, and the artist works on meanwhile.
import cli
import uuid
import ./locations
import ./ordering { Origin, Stamp }
import ./records { Record, SceneName }
import ./sources { Sources }
import ./stores
import ./versions { Version }
import ./working

// What the artist asked to have saved.
pub data Request {
  project: cli.File,
  fallback_folders: List<cli.File>,
  scene_file: cli.File,
  companions: List<cli.File>,
  scene: SceneName,
  artist: Text,
  came_from: Version?,  // none unless it was given
}

pub type Snapshot {
  pub readonly request: Request,
  pub readonly files: Sources,
  pub readonly record: Record,
}
  claim @record.scene == @request.scene

// Lists the files and reads them. They may change between the two, so have `changes.refresh`
// check it before it's used. `began` is when the artist asked for it.
pub fn read(request: Request, began: Moment) -> Snapshot {
  claim if succeeds {
    identical(result.request, request) and any sources.Sources.digests(hashed) returned found {
      identical(hashed, result.files) and result.record.files == found
    }
  }

  // A --from wins. Without one, a save takes both its working folder's version and its comparison.
  claim if succeeds {
    any working.recall returned folder {
      record = result.record
      if request.came_from is some(given) {
        record.origin.came_from == given and record.opened_files is none
      } else if folder?.hidden_file is some(opened) {
        record.origin.came_from == opened.came_from and record.opened_files == opened.opened_files
      } else {
        record.origin.came_from == versions.blank and record.opened_files is none
      }
    }
  }

  Request { project, fallback_folders, companions, scene, artist, .. } = request
  scene_file = locations.locate(request.scene_file)
  folder = working.recall(scene_file, project, scene)
  files = sources.gather(
    scene_file,
    companions,
    stores.find(project, scene, fallback_folders),
    folder?.path,
  )

  // Saves are ordered by when they began, but one can't be older than the work that it has.
  saved_at = max(began, min(files.last_edit, Clock.now()))
  stamp = Stamp.of(saved_at.micros()) else 0  // A clock that's before 1970 mustn't stop a save.
  came_from = request.came_from else folder?.hidden_file.came_from else versions.blank
  record = Record {
    id: uuid.v4(Random.bytes(16)),
    project: locations.absolute(project.text()),
    scene,
    origin: Origin { artist, stamp, came_from },
    saved_at,
    files: files.digests(),
    opened_files: if request.came_from is none { folder?.hidden_file.opened_files } else { none },
  }

  Snapshot { request: copy request, files, record }
}

// Returns true if `other` has other work, and was begun while `save` was under way. One that's
// dated after `now` was made before the clock went back.
fn is_newer(other: Record, save: Record, now: Moment) -> Bool {
  save.saved_at < other.saved_at <= now and other.files != save.files
}

pub spec fn is_restamped(later: Record, first: Record) -> Bool {
  later.origin.stamp >= first.origin.stamp
    and later == Record { ..first, origin: Origin { ..first.origin, stamp: later.origin.stamp } }
}

// A save is stamped after another of the artist's, unless the clock says that the other began while
// it was under way. Only a forged record has the largest stamp.
pub spec fn is_in_order(save: Record, other: Record) -> Bool {
  began_meanwhile = any Clock.now returned now { save.saved_at < other.saved_at <= now }
  other.origin.artist != save.origin.artist
    or other.origin.stamp < save.origin.stamp
    or other.origin.stamp == Int.max_value()
    or began_meanwhile
}

// Stamps this save after those that aren't newer, in case the clock has gone back. Pass only the
// saves that it has to follow. A stamp from a clock that was ahead is handed on to the save, which
// then looks newer than any later one that can't see it.
pub fn Snapshot.stamp_after(edit self, others: [read Record]) {
  claim identical(@request, old @request) and is_restamped(@record, old @record)
  claim every other in others { is_in_order(@record, other) }

  // Its stamp only moves to just after a save that isn't newer work.
  claim @record.origin.stamp == old @record.origin.stamp or any other in others {
    is_repeat = other.files == @record.files
    is_ahead = any Clock.now returned time { other.saved_at > time }
    @record.origin.stamp == other.origin.stamp + 1
      and (other.saved_at <= @record.saved_at or is_repeat or is_ahead)
  }

  now = Clock.now()
  earlier = others.filter(other => not is_newer(other, @record, now)).map(other => other.origin)
  @record.origin.stamp = ordering.stamp_after(earlier, @record.origin.artist, @record.origin.stamp)
}
