// A scene's folder in the project, and what's done under its lock: adding a version, and confirming
// that one is safely there.
import io
import uuid { Uuid }
import ./bundles
import ./catalog { Stored }
import ./messages { warn }
import ./placing { Arrival, Placement }
import ./records { Record }
import ./versions { Version }

// This is a file, since a lock on a folder may not keep out other machines on NFS or SMB.
const lock_name = ".homeward-lock"
const lock_wait = 30s

// A scene's folder, locked against other runs until this is dropped.
pub type Scene {
  pub readonly name: Text,
  folder: io.Folder,
  lock: io.File,
  pub readonly stored: List<Stored>,
  pub readonly added: Set<Uuid> = Set(),  // the saves that were added under this lock
}

pub spec fn Scene.has_save(self, id: Uuid) -> Bool {
  any each in @stored { each.found_record()?.id == id }
}

pub spec fn Scene.has_synced_names(self) -> Bool { bundles.has_synced(@folder, "") }

pub spec fn knows_what_was_read(scene: Scene) -> Bool {
  every catalog.read_record returned found {
    if found is some(record) { scene.has_save(record.id) }
  }
}

pub fn lock_scene(project: io.Folder, name: Str) -> Scene {
  claim if succeeds {
    result.name == name and bundles.is_subfolder(result.folder, project, name)
  }

  // It lists the versions under the lock, and knows the save in each record that it reads.
  claim before io.Folder.list_names { io.File.lock returned _ }
  claim if succeeds {
    catalog.read_record never failed
      and any catalog.read_versions(listed, scene, _) returned found {
        identical(listed, result.folder) and scene == name and identical(result.stored, found)
      }
  }

  claim if succeeds { knows_what_was_read(result) }

  // A version only counts as an artist's own if it has the record of their save of this scene.
  claim if succeeds {
    every each in result.stored {
      each.record() is none or any catalog.read_record returned some(record) {
        record.scene == name and each.record() == record
      }
    }
  }

  project.make_folders(name)
  folder = project.subfolder(name)
  lock = folder.open_to_write(lock_name, durable: false)
  lock.lock(lock_wait)
  bundles.sweep(folder)

  // A version that's left out could be buried, or its save could come home again.
  stored = catalog.read_versions(folder, name, (_, cause) => fail cause)
  Scene { name, folder, lock, stored }
}

// Waits for the run that has the scene's lock, and keeps others out until the result is dropped. It
// changes nothing, so it works in a project that's read-only. It returns none if it can't.
pub fn hold_off_saves(path: Path, scene: Str) -> io.File? {
  {
    lock = io.Folder.open_to_read(path).open("{scene}/{lock_name}")
    lock.lock(lock_wait, shared: true)
    lock
  } catch _ {
    none
  }
}

// Returns the records of the main versions since `base`, but for those that were made by hand.
pub fn Scene.records_since(self, base: Version) -> List<read Record> {
  claim every each in @stored {
    is_since = each.version.side == 0 and each.version.number > base.number
    if is_since and each.record() is some(record) {
      any kept in result { identical(kept, record) }
    }
  }

  var found = List<read Record>()
  for each in @stored {
    if placing.is_main_since(each, base) and each.record() is some(record) { found.push(record) }
  }

  found
}

// Adds a save as a new version, durably.
pub fn Scene.add(
  edit self,
  record: Record,
  arrival: Arrival,
  open_source: fn(Str) -> io.File fails io.Error,
) -> Version {
  proved require record.scene == @name

  // The save goes where `place` says, given all of this folder's versions.
  claim if succeeds {
    any placing.place(folder, stored, save, arrived) returned placement {
      identical(folder, @folder)
        and identical(stored, old @stored)
        and save == record
        and arrived == arrival
        and result == placement.version
    }
  }

  claim if succeeds { bundles.has_no_failed_sync() }

  // It counts among the versions for the next one.
  claim if succeeds {
    @stored
      == old @stored + [Stored { name: result.text(), version: result, made: :by_save(record) }]
  }

  claim if succeeds {
    any bundles.deposit(parent, name, added, _) returned _ {
      identical(parent, @folder) and name == result.text() and added == record
    }
  }

  claim if succeeds { @has_save(record.id) }
  claim every id: Uuid {
    if (old self).has_save(id) { @has_save(id) }
  }

  Placement { version, warning } = placing.place(@folder, @stored, record, arrival)
  bundles.deposit(@folder, "{version}", record, open_source)
  if warning is some(line) { warn(line) }
  @stored.push(Stored { name: "{version}", version, made: :by_save(record) })
  @added.add(record.id)
  version
}

// Returns the name of the version that a save has already become.
pub fn Scene.home_of(self, record: Record) -> Text? {
  @stored.first_where(each => each.found_record()?.id == record.id)?.name
}

// A version's contents or its name couldn't be synced.
pub data NotSynced { cause: io.Error }

pub NotSynced is Shown {
  fn text(self) -> LogLine { "{@cause}" }
}

// Fails unless the version `name` is durable, and holds this save byte for byte. The run that added
// it may have been killed before its last sync. `once_synced` runs ahead of the slow reading back.
pub fn Scene.confirm(self, name: Str, record: Record, once_synced: fn() fails io.Error) {
  proved require record.scene == @name

  claim if succeeds { io.Folder.sync returned _ and io.Folder.sync never failed }

  // That version's contents are synced, and so is its name in the scene's folder.
  claim if succeeds {
    any bundles.sync(bundle, synced) returned _ {
      bundles.is_subfolder(bundle, @folder, name) and synced == record
    }
  }

  claim if succeeds { bundles.has_synced(@folder, "") }

  // Its bytes are read back, and only once they're synced.
  claim if succeeds {
    any bundles.verify(bundle, checked) returned _ {
      bundles.is_subfolder(bundle, @folder, name) and checked == record
    }
  }

  claim before bundles.verify { bundles.sync returned _ }

  bundle = @folder.subfolder(name) catch cause { fail NotSynced { cause } }
  bundles.sync(bundle, record) catch cause { fail NotSynced { cause } }
  @folder.sync() catch cause { fail NotSynced { cause } }
  once_synced()
  bundles.verify(bundle, record)
}
