// Reads which versions a scene has in the project, and which of them were made by hand.
import io
import json
import uuid { Uuid }
import ./bundles
import ./projects
import ./records { Record }
import ./versions { Version }

// One of a scene's versions, and the name of its folder.
pub data Stored { name: Text, version: Version, made: Made }

pub type Made =
  | by_save(Record)
  // A record that was copied in doesn't say whose work is there now.
  | by_hand(copied: Record?)

// Returns the record that says whose work this is, or none if it was made by hand.
pub fn Stored.record(self) -> read Record? {
  if @made is :by_save(record) { record } else { none }
}

// Returns any record that's in the folder. Even a copied one shows that its save has been here.
pub fn Stored.found_record(self) -> read Record? {
  match @made {
    :by_save(record) | :by_hand(some(record)) => record
    :by_hand(none) => none
  }
}

spec fn is_listed(stored: [Stored], name: Str) -> Bool {
  version = versions.parse(name) else return true
  any each in stored { each.name == name and each.version == version }
}

// Reads the versions, in the order of their names. One that can't be read just now is left out, and
// its name goes to `on_failure`.
pub fn read_versions<E>(
  folder: io.Folder,
  scene: Str,
  on_failure: fn(Str, io.Error) fails E | io.Error,
) -> List<Stored> {
  // No other version is left out, and nor is its record.
  claim if succeeds and read_record never failed {
    any io.Folder.list_names(parent, _) returned listed {
      identical(parent, folder) and every name in listed { is_listed(result, name) }
    }
  }

  claim if succeeds {
    every each in result {
      any read_record(_, name) returned record {
        name == each.name and identical(record, each.found_record())
      }
    }
  }

  claim if succeeds {
    every read_record returned record {
      any each in result { identical(each.found_record(), record) }
    }
  }

  claim if succeeds { are_told_apart(result, scene) }

  var stored = List<Stored>()
  names = folder.list_names()
  for at, name in names {
    invariant read_record failed or every done in names[..at] { is_listed(stored, done) }

    version = versions.parse(name) else continue
    found = read_record(folder, name) catch cause {
      on_failure(name, cause)
      continue
    }

    made: Made = match take found {
      some(record) => :by_save(record)
      none => :by_hand(none)
    }

    stored.push(Stored { name, version, made })
  }

  mark_copies(edit stored, scene)
  stored
}

// A scene's versions, as they're seen without its lock.
pub data Listing {
  stored: List<Stored> = [],     // by number, each main one before its sides
  problems: List<LogLine> = [],  // why some or all of them are left out
}

// Returns true if some versions were read and others weren't. It's false if none could be read, as
// when the project is away.
pub fn Listing.is_partial(self) -> Bool { not @problems.is_empty() and not @stored.is_empty() }

// One version that can't be read doesn't hide the others.
pub fn list_versions(path: Path, scene: Str) -> Listing {
  var listing = Listing {}
  {
    project = io.Folder.open_to_read(path)
    projects.fail_if_unmarked(project)
    if not project.exists(scene) { return listing }
    listing.stored = read_versions(project.subfolder(scene), scene, (name, cause) => {
      listing.problems.push("can't read {name} of {scene}: {cause}")
    })
  } catch e {
    listing.problems.push("can't read the project: {e}")
  }

  listing.stored.sort_by(each => (each.version.number, each.version.side))
  listing
}

// Returns none if the version has no record that we could ever read. A passing failure mustn't be
// taken for that, or a save that's already home would come home again.
pub fn read_record(scene: io.Folder, name: Str) -> Record? {
  claim before records.read(bundle) { bundles.is_subfolder(bundle, scene, name) }
  claim if succeeds { records.read called or io.Folder.subfolder failed }
  claim every records.read returned record { succeeds and result == record }

  records.read(scene.subfolder(name)) catch e {
    match e {
      json.Error(_) => none
      io.Error(cause) => if bundles.is_lasting(cause) { none } else { fail cause }
    }
  }
}

spec fn count_copies(stored: [Stored], id: Uuid) -> Int {
  stored.count(each => each.found_record()?.id == id)
}

// A version counts as a save's exactly if it has a record of this scene that no other version has.
spec fn are_told_apart(stored: [Stored], scene: Str) -> Bool {
  every each in stored {
    (each.made is :by_save(_))
      == (each.found_record() is some(record)
        and record.scene == scene
        and count_copies(stored, record.id) == 1)
  }
}

spec fn is_same_folder(one: Stored, other: Stored) -> Bool {
  one.name == other.name
    and one.version == other.version
    and identical(one.found_record(), other.found_record())
}

// If two versions have one record, or one has another scene's, somebody has copied a folder by
// hand.
fn mark_copies(edit stored: List<Stored>, scene: Str) {
  proved require every each in stored { each.made is not :by_hand(some(_)) }

  claim are_told_apart(stored, scene)

  // It changes nothing else.
  claim stored.size == old stored.size
  claim every at, each in stored { is_same_folder(each, (old stored)[at]) }

  var copies = Map<Uuid, Int>()
  for at, each in stored {
    invariant every id: Uuid { (copies.get(id) else 0) == count_copies(stored[..at], id) }

    if each.found_record() is some(record) { copies.increment(record.id) }
  }

  for edit each in stored {
    record = each.record() else continue
    if record.scene != scene or copies.get(record.id) != 1 { each.made = :by_hand(record) }
  }
}
