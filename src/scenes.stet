// A scene's folder in the project, and what's done under its lock: adding a version, and confirming
// that one is safely there.
import io
import uuid { Uuid }
import ./bundles
import ./catalog { Stored }
import ./messages { warn }
import ./placing
import ./records { Digests, Record }
import ./versions { Version }

// This is a file, since a lock on a folder may not keep out other machines on NFS or SMB.
const lock_name = ".homeward-lock"
const lock_wait = 30s

// A scene's folder, locked against other runs until this is dropped.
pub type Scene {
  pub readonly name: Text,
  folder: io.Folder,
  lock: io.File,
  pub readonly stored: List<Stored>,
  pub readonly added: Set<Uuid> = Set(),  // the saves that were added under this lock
}

pub spec fn Scene.has_save(self, id: Uuid) -> Bool {
  any each in @stored { each.found_record()?.id == id }
}

pub spec fn Scene.has_synced_names(self) -> Bool { bundles.has_synced(@folder, "") }

pub spec fn knows_what_was_read(scene: Scene) -> Bool {
  every catalog.read_record returned found {
    if found is some(record) { scene.has_save(record.id) }
  }
}

pub fn lock_scene(project: io.Folder, name: Str) -> Scene {
  claim if succeeds {
    result.name == name and bundles.is_subfolder(result.folder, project, name)
  }

  // It lists the versions under the lock, and knows the save in each record that it reads.
  claim before io.Folder.list_names { io.File.lock returned _ }
  claim if succeeds {
    catalog.read_record never failed
      and any catalog.read_versions(listed, scene, _) returned found {
        identical(listed, result.folder) and scene == name and identical(result.stored, found)
      }
  }

  claim if succeeds { knows_what_was_read(result) }

  // A version only counts as an artist's own if it has the record of their save of this scene.
  claim if succeeds {
    every each in result.stored {
      each.record() is none or any catalog.read_record returned some(record) {
        record.scene == name and each.record() == record
      }
    }
  }

  project.make_folders(name)
  folder = project.subfolder(name)
  lock = folder.open_to_write(lock_name, durable: false)
  lock.lock(lock_wait)
  bundles.sweep(folder)

  // A version that's left out could be buried, or its save could come home again.
  stored = catalog.read_versions(folder, name, (_, cause) => fail cause)
  Scene { name, folder, lock, stored }
}

// Waits for the run that has the scene's lock, and keeps others out until the result is dropped. It
// changes nothing, so it works in a project that's read-only. It returns none if it can't.
pub fn hold_off_saves(path: Path, scene: Str) -> io.File? {
  {
    lock = io.Folder.open_to_read(path).open("{scene}/{lock_name}")
    lock.lock(lock_wait, shared: true)
    lock
  } catch _ {
    none
  }
}

// Returns the records of the main versions since `base`, but for those that were made by hand.
pub fn Scene.records_since(self, base: Version) -> List<read Record> {
  claim every each in @stored {
    is_since = each.version.side == 0 and each.version.number > base.number
    if is_since and each.record() is some(record) {
      any kept in result { identical(kept, record) }
    }
  }

  var found = List<read Record>()
  for each in @stored {
    if placing.is_main_since(each, base) and each.record() is some(record) { found.push(record) }
  }

  found
}

// How a save gets to the project.
pub type Arrival = direct(now: Moment) | stranded

// Adds a save as a new version, durably.
pub fn Scene.add(
  edit self,
  record: Record,
  arrival: Arrival,
  open_source: fn(Str) -> io.File fails io.Error,
) -> Version {
  proved require record.scene == @name

  // The save goes where `place` says, or to the side if the latest version couldn't be verified or
  // the one that it came from has been replaced.
  claim if succeeds {
    is_diverted = has_failed_check() or (old self).has_replacement(record, arrival)
    if is_diverted {
      result.side > 0
        and result.number == record.origin.came_from.number
        and every each in old @stored { each.version != result }
    } else {
      result == placing.place(old @stored, record.origin)
    }
  }

  // It only goes on top of a version that it didn't come from once that has matched its record.
  claim if succeeds and result.side == 0 and result.number - 1 > record.origin.came_from.number {
    every each in old @stored {
      if each.version.side == 0 and each.version.number == result.number - 1 {
        each.found_record() is none or has_matched(@folder, each)
      }
    }
  }

  // It only goes straight on top of a version that was opened once that has matched what was
  // opened.
  claim if succeeds and result.side == 0 and record.opened_files is some(opened) {
    every each in old @stored {
      is_below = each.version.side == 0 and each.version.number == result.number - 1
      if is_below and each.version == record.origin.came_from { has_files(@folder, each, opened) }
    }
  }

  // A stranded --from save never joins the main line if `history` dates that version after it.
  claim if succeeds and result.side == 0 and arrival is :stranded and record.opened_files is none {
    every each in old @stored {
      if each.version == record.origin.came_from and each.record() is some(base) {
        base.saved_at <= record.saved_at
      }
    }
  }

  claim if succeeds { bundles.has_no_failed_sync() }

  // It counts in the history for the next one.
  claim if succeeds {
    @stored
      == old @stored + [Stored { name: result.text(), version: result, made: :by_save(record) }]
  }

  claim if succeeds {
    any bundles.deposit(parent, name, added, _) returned _ {
      identical(parent, @folder) and name == result.text() and added == record
    }
  }

  claim if succeeds { @has_save(record.id) }
  claim every id: Uuid {
    if (old self).has_save(id) { @has_save(id) }
  }

  base = record.origin.came_from
  var version = placing.place(@stored, record.origin), warning: LogLine? = none
  if version.is_main() {
    latest = Version { number: version.number - 1 }
    if latest != base {
      warning = @find_edit(latest)
    } else if record.opened_files is some(opened) {
      warning = @find_edit_since_opening(latest, opened)
    }
  }

  if warning is none and @has_replacement(record, arrival) {
    warning = "{base} of {@name} was saved later than this save, which can't have come from it"
  }

  if warning is not none and version.is_main() { version = placing.next_side(@stored, base) }

  bundles.deposit(@folder, "{version}", record, open_source)
  if warning is some(line) { warn(line) }
  @stored.push(Stored { name: "{version}", version, made: :by_save(record) })
  @added.add(record.id)
  version
}

// Returns true if the version that a save names as its origin is a later one with that number, as
// after a restore from a backup. One that was made by hand has no time.
fn Scene.has_replacement(self, save: Record, arrival: Arrival) -> Bool {
  claim not result or any each in @stored {
    each.version == save.origin.came_from
      and each.record() is some(base)
      and base.saved_at > save.saved_at
  }

  for each in @stored {
    if each.version != save.origin.came_from { continue }
    base = each.record() else continue

    // It may be known to be what was opened, or to have had a clock that was ahead.
    is_clock_wrong = arrival is :direct(now) and base.saved_at > now
    if base.saved_at > save.saved_at and base.files != save.opened_files and not is_clock_wrong {
      return true
    }
  }

  false
}

spec fn has_failed_check() -> Bool {
  bundles.verify failed or bundles.verify_files failed or io.Folder.subfolder failed
}

spec fn has_matched(scene: io.Folder, stored: Stored) -> Bool {
  any bundles.verify(bundle, record) returned _ {
    bundles.is_subfolder(bundle, scene, stored.name) and stored.found_record() == record
  }
}

// Compares a version with its record, and returns a warning if they differ. As with a record, a
// passing failure to read it says nothing about whose work it is.
fn Scene.find_edit(self, version: Version) -> LogLine? {
  claim if succeeds { (result is not none) == has_failed_check() }
  claim if succeeds and result is none {
    every each in @stored {
      if each.version == version { each.found_record() is none or has_matched(@folder, each) }
    }
  }

  for each in @stored {
    if each.version != version { continue }
    record = each.found_record() else continue
    bundles.verify(@folder.subfolder(each.name), record) catch e {
      if e is io.Error(cause) and not bundles.counts_as_edit(cause) { fail cause }
      return "{each.name} of {@name} was edited or can't be read, so counts as a colleague's: {e}"
    }
  }

  none
}

spec fn has_files(scene: io.Folder, stored: Stored, files: Digests) -> Bool {
  any bundles.verify_files(bundle, checked) returned _ {
    bundles.is_subfolder(bundle, scene, stored.name) and checked == files
  }
}

// Compares a version with the files that were opened from it. It needn't have a record.
fn Scene.find_edit_since_opening(self, version: Version, opened: Digests) -> LogLine? {
  claim if succeeds { (result is not none) == has_failed_check() }
  claim if succeeds and result is none {
    every each in @stored {
      if each.version == version { has_files(@folder, each, opened) }
    }
  }

  for each in @stored {
    if each.version != version { continue }
    bundles.verify_files(@folder.subfolder(each.name), opened) catch e {
      if e is io.Error(cause) and not bundles.counts_as_edit(cause) { fail cause }
      return "{each.name} of {@name} was edited since it was opened, or can't be read: {e}"
    }
  }

  none
}

// Returns the name of the version that a save has already become.
pub fn Scene.home_of(self, record: Record) -> Text? {
  @stored.first_where(each => each.found_record()?.id == record.id)?.name
}

// A version's contents or its name couldn't be synced.
pub data NotSynced { cause: io.Error }

pub NotSynced is Shown {
  fn text(self) -> LogLine { "{@cause}" }
}

// Fails unless the version `name` is durable, and holds this save byte for byte. The run that added
// it may have been killed before its last sync. `once_synced` runs ahead of the slow reading back.
pub fn Scene.confirm(self, name: Str, record: Record, once_synced: fn() fails io.Error) {
  proved require record.scene == @name

  claim if succeeds { io.Folder.sync returned _ and io.Folder.sync never failed }

  // That version's contents are synced, and so is its name in the scene's folder.
  claim if succeeds {
    any bundles.sync(bundle, synced) returned _ {
      bundles.is_subfolder(bundle, @folder, name) and synced == record
    }
  }

  claim if succeeds { bundles.has_synced(@folder, "") }

  // Its bytes are read back, and only once they're synced.
  claim if succeeds {
    any bundles.verify(bundle, checked) returned _ {
      bundles.is_subfolder(bundle, @folder, name) and checked == record
    }
  }

  claim before bundles.verify { bundles.sync returned _ }

  bundle = @folder.subfolder(name) catch cause { fail NotSynced { cause } }
  bundles.sync(bundle, record) catch cause { fail NotSynced { cause } }
  @folder.sync() catch cause { fail NotSynced { cause } }
  once_synced()
  bundles.verify(bundle, record)
}
