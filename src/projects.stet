// The project folder. It has a folder for each scene, which has a bundle for each version.
import cli
import io
import json
import uuid { Uuid }
import ./bundles
import ./history { Entry, Origin }
import ./locations
import ./messages { warn }
import ./records { Digests, Record }
import ./versions { Version }

// An unmounted share usually leaves an empty folder, and a save there would vanish under the mount
// when it came back. So a folder only counts as the project if it has this file.
const marker_name = ".homeward-project"

// This is a file, since a lock on a folder may not keep out other machines on NFS or SMB.
const lock_name = ".homeward-lock"
const lock_wait = 30s

pub data NotAProject { path: Text }

pub NotAProject is Shown {
  fn text(self) -> LogLine { "{@path}: not mounted, or not set up with `homeward init`" }
}

pub fn init(path: Path) {
  io.Folder.open_or_create(path).save(marker_name, "This folder is a homeward project.\n")
}

pub fn open(path: Path) -> io.Folder {
  project = io.Folder.open_to_edit(path)
  fail_if_unmarked(project)
  project
}

fn fail_if_unmarked(project: io.Folder) {
  if not project.exists(marker_name) { fail NotAProject { path: project.name } }
}

// Returns the paths that a record may know this project by: as it's given, as it was formerly, and
// with links resolved.
pub fn known_paths(project: cli.File, former_paths: [Text] = []) -> List<Text> {
  var paths: List<Text> = [locations.absolute(project.text())]
  for path in former_paths { paths.push(locations.absolute(path)) }

  // A project that's away can't be resolved, and whatever opens it reports that.
  resolved = io.real_path(project.path()) catch _ { return paths }
  paths + [resolved]
}

// A scene's folder, locked against other runs until this is dropped.
pub type Scene {
  pub readonly name: Text,
  folder: io.Folder,
  lock: io.File,
  pub readonly stored: List<Stored>,
  pub readonly history: List<Entry>,
  homes: Map<Uuid, Text>,                 // the name of the version that each save became
  pub readonly added: Set<Uuid> = Set(),  // the saves that were added under this lock
}
  claim @history.size == @stored.size

pub spec fn Scene.has_save(self, id: Uuid) -> Bool { @homes.has(id) }

pub spec fn Scene.has_synced_names(self) -> Bool { bundles.has_synced(@folder, "") }

pub spec fn knows_what_was_read(scene: Scene) -> Bool {
  every read_record returned found {
    if found is some(record) { scene.has_save(record.id) }
  }
}

pub fn lock_scene(project: io.Folder, name: Str) -> Scene {
  claim if succeeds {
    result.name == name and bundles.is_subfolder(result.folder, project, name)
  }

  // It lists the versions under the lock, and knows the save in each record that it reads.
  claim before io.Folder.list_names { io.File.lock returned _ }
  claim if succeeds {
    any read_versions(listed) returned found {
      identical(listed, result.folder)
        and identical(result.stored, found)
        and result.history == history_of(found, name)
    }
  }

  claim if succeeds { knows_what_was_read(result) }

  // A version only counts as an artist's own if it has the record of their save of this scene.
  claim if succeeds {
    every entry in result.history {
      entry.origin is none or any read_record returned some(record) {
        record.scene == name and entry.origin == record.origin
      }
    }
  }

  project.make_folders(name)
  folder = project.subfolder(name)
  lock = folder.open_to_write(lock_name, durable: false)
  lock.lock(lock_wait)
  bundles.sweep(folder)

  stored = read_versions(folder)
  var homes = Map<Uuid, Text>()
  for each in stored {
    if each.record is some(record) and not homes.has(record.id) { homes[record.id] = each.name }
  }

  Scene { name, folder, lock, history: history_of(stored, name), stored, homes }
}

// Waits for the run that has the scene's lock, and keeps others out until the result is dropped. It
// changes nothing, so it works in a project that's read-only. It returns none if it can't.
pub fn hold_off_saves(path: Path, scene: Str) -> io.File? {
  {
    lock = io.Folder.open_to_read(path).open("{scene}/{lock_name}")
    lock.lock(lock_wait, shared: true)
    lock
  } catch _ {
    none
  }
}

pub data Stored { name: Text, version: Version, record: Record? }

spec fn is_listed(stored: [Stored], name: Str) -> Bool {
  version = versions.parse(name) else return true
  any each in stored { each.name == name and each.version == version }
}

fn read_versions(scene: io.Folder) -> List<Stored> {
  // No version is left out, and nor is its record.
  claim if succeeds {
    any io.Folder.list_names(folder, _) returned listed {
      identical(folder, scene) and every name in listed { is_listed(result, name) }
    }
  }

  claim if succeeds {
    every each in result {
      any read_record(_, name) returned record {
        name == each.name and identical(record, each.record)
      }
    }
  }

  claim if succeeds {
    every read_record returned record {
      any each in result { identical(each.record, record) }
    }
  }

  var stored = List<Stored>()
  names = scene.list_names()
  for at, name in names {
    invariant every done in names[..at] { is_listed(stored, done) }

    version = versions.parse(name) else continue
    stored.push(Stored { name, version, record: read_record(scene, name) })
  }

  stored
}

// A scene's versions, as they're seen without its lock.
pub data Listing {
  stored: List<Stored> = [],     // by number, each main one before its sides
  problems: List<LogLine> = [],  // why some or all of them are left out
}

// One version that can't be read doesn't hide the others.
pub fn list_versions(path: Path, scene: Str) -> Listing {
  var listing = Listing {}
  {
    project = io.Folder.open_to_read(path)
    fail_if_unmarked(project)
    if not project.exists(scene) { return listing }
    folder = project.subfolder(scene)
    for name in folder.list_names() {
      version = versions.parse(name) else continue
      record = read_record(folder, name) catch e {
        listing.problems.push("can't read {name} of {scene}: {e}")
        continue
      }

      listing.stored.push(Stored { name, version, record })
    }
  } catch e {
    listing.problems.push("can't read the project: {e}")
  }

  listing.stored.sort_by(each => (each.version.number, each.version.side))
  listing
}

// Returns none if the version has no record that we could ever read. A passing failure mustn't be
// taken for that, or a save that's already home would come home again.
fn read_record(scene: io.Folder, name: Str) -> Record? {
  claim before records.read(bundle) { bundles.is_subfolder(bundle, scene, name) }
  claim if succeeds { records.read called or io.Folder.subfolder failed }
  claim every records.read returned record { succeeds and result == record }

  records.read(scene.subfolder(name)) catch e {
    match e {
      json.Error(_) => none
      io.Error(cause) => if bundles.is_lasting(cause) { none } else { fail cause }
    }
  }
}

spec fn count_copies(stored: [Stored], id: Uuid) -> Int {
  stored.count(each => each.record?.id == id)
}

spec fn origin_of(version: Stored, stored: [Stored], scene: Str) -> Origin? {
  record = version.record else return none
  if record.scene == scene and count_copies(stored, record.id) == 1 { record.origin } else { none }
}

// If two versions have one record, or one has another scene's, somebody has copied a folder by
// hand, and the record doesn't say whose work is in it now.
pub fn history_of(stored: [Stored], scene: Str) -> List<Entry> {
  claim result.size == stored.size
  claim every at, each in stored {
    result[at].version == each.version and result[at].origin == origin_of(each, stored, scene)
  }

  var copies = Map<Uuid, Int>()
  for at, each in stored {
    invariant every id: Uuid { (copies.get(id) else 0) == count_copies(stored[..at], id) }

    if each.record is some(record) { copies.increment(record.id) }
  }

  stored.map(each => match each.record {
    some(record) if record.scene == scene and copies.get(record.id) == 1 => Entry {
      version: each.version,
      origin: record.origin,
    }
    else => Entry { version: each.version, origin: none }
  })
}

// Returns the records of the main versions since `base`, but for those that were made by hand.
pub fn Scene.records_since(self, base: Version) -> List<read Record> {
  claim every at, entry in @history {
    is_since = entry.version.side == 0 and entry.version.number > base.number
    if is_since and entry.origin is not none and @stored[at].record is some(record) {
      any kept in result { identical(kept, record) }
    }
  }

  var found = List<read Record>()
  for at, each in @stored {
    is_wanted = history.is_main_since(@history[at], base) and @history[at].origin is not none
    if is_wanted and each.record is some(record) { found.push(record) }
  }

  found
}

// How a save gets to the project.
pub type Arrival = direct(now: Moment) | stranded

// Adds a save as a new version, durably.
pub fn Scene.add(
  edit self,
  record: Record,
  arrival: Arrival,
  open_source: fn(Str) -> io.File fails io.Error,
) -> Version {
  proved require record.scene == @name

  // The save goes where `place` says, or to the side if the latest version couldn't be verified or
  // the one that it came from has been replaced.
  claim if succeeds {
    is_diverted = has_failed_check() or (old self).has_replacement(record, arrival)
    if is_diverted {
      result.side > 0
        and result.number == record.origin.came_from.number
        and every entry in old @history { entry.version != result }
    } else {
      result == history.place(old @history, record.origin)
    }
  }

  // It only goes on top of a version that it didn't come from once that has matched its record.
  claim if succeeds and result.side == 0 and result.number - 1 > record.origin.came_from.number {
    every each in old @stored {
      if each.version.side == 0 and each.version.number == result.number - 1 {
        each.record is none or has_matched(@folder, each)
      }
    }
  }

  // It only goes straight on top of a version that was opened once that has matched what was
  // opened.
  claim if succeeds and result.side == 0 and record.opened_files is some(opened) {
    every each in old @stored {
      is_below = each.version.side == 0 and each.version.number == result.number - 1
      if is_below and each.version == record.origin.came_from { has_files(@folder, each, opened) }
    }
  }

  // A stranded --from save never joins the main line if `history` dates that version after it.
  claim if succeeds and result.side == 0 and arrival is :stranded and record.opened_files is none {
    every at, each in old @stored {
      if each.version == record.origin.came_from and (old @history)[at].origin is not none {
        each.record is none or (each.record is some(base) and base.saved_at <= record.saved_at)
      }
    }
  }

  claim if succeeds { bundles.has_no_failed_sync() }

  // It counts in the history for the next one.
  claim if succeeds {
    @stored == old @stored + [Stored { name: result.text(), version: result, record }]
  }

  claim if succeeds {
    @history == old @history + [Entry { version: result, origin: record.origin }]
  }

  claim if succeeds {
    any bundles.deposit(parent, name, added, _) returned _ {
      identical(parent, @folder) and name == result.text() and added == record
    }
  }

  claim if succeeds { @has_save(record.id) }
  claim every id: Uuid {
    if (old self).has_save(id) { @has_save(id) }
  }

  base = record.origin.came_from
  var version = history.place(@history, record.origin), warning: LogLine? = none
  if version.is_main() {
    latest = Version { number: version.number - 1 }
    if latest != base {
      warning = @find_edit(latest)
    } else if record.opened_files is some(opened) {
      warning = @find_edit_since_opening(latest, opened)
    }
  }

  if warning is none and @has_replacement(record, arrival) {
    warning = "{base} of {@name} was saved later than this save, which can't have come from it"
  }

  if warning is not none and version.is_main() { version = history.next_side(@history, base) }

  bundles.deposit(@folder, "{version}", record, open_source)
  if warning is some(line) { warn(line) }
  @stored.push(Stored { name: "{version}", version, record })
  @history.push(Entry { version, origin: record.origin })
  @homes[record.id] = "{version}"
  @added.add(record.id)
  version
}

// Returns true if the version that a save names as its origin is a later one with that number, as
// after a restore from a backup. One that was made by hand has no time.
fn Scene.has_replacement(self, save: Record, arrival: Arrival) -> Bool {
  claim not result or any each in @stored {
    each.version == save.origin.came_from
      and each.record is some(base)
      and base.saved_at > save.saved_at
  }

  for at, each in @stored {
    if each.version != save.origin.came_from or @history[at].origin is none { continue }
    base = each.record else continue

    // It may be known to be what was opened, or to have had a clock that was ahead.
    is_clock_wrong = arrival is :direct(now) and base.saved_at > now
    if base.saved_at > save.saved_at and base.files != save.opened_files and not is_clock_wrong {
      return true
    }
  }

  false
}

spec fn has_failed_check() -> Bool {
  bundles.verify failed or bundles.verify_files failed or io.Folder.subfolder failed
}

spec fn has_matched(scene: io.Folder, stored: Stored) -> Bool {
  any bundles.verify(bundle, record) returned _ {
    bundles.is_subfolder(bundle, scene, stored.name) and stored.record == record
  }
}

// Compares a version with its record, and returns a warning if they differ. As with a record, a
// passing failure to read it says nothing about whose work it is.
fn Scene.find_edit(self, version: Version) -> LogLine? {
  claim if succeeds { (result is not none) == has_failed_check() }
  claim if succeeds and result is none {
    every each in @stored {
      if each.version == version { each.record is none or has_matched(@folder, each) }
    }
  }

  for each in @stored {
    if each.version != version { continue }
    record = each.record else continue
    bundles.verify(@folder.subfolder(each.name), record) catch e {
      if e is io.Error(cause) and not bundles.counts_as_edit(cause) { fail cause }
      return "{each.name} of {@name} was edited or can't be read, so counts as a colleague's: {e}"
    }
  }

  none
}

spec fn has_files(scene: io.Folder, stored: Stored, files: Digests) -> Bool {
  any bundles.verify_files(bundle, checked) returned _ {
    bundles.is_subfolder(bundle, scene, stored.name) and checked == files
  }
}

// Compares a version with the files that were opened from it. It needn't have a record.
fn Scene.find_edit_since_opening(self, version: Version, opened: Digests) -> LogLine? {
  claim if succeeds { (result is not none) == has_failed_check() }
  claim if succeeds and result is none {
    every each in @stored {
      if each.version == version { has_files(@folder, each, opened) }
    }
  }

  for each in @stored {
    if each.version != version { continue }
    bundles.verify_files(@folder.subfolder(each.name), opened) catch e {
      if e is io.Error(cause) and not bundles.counts_as_edit(cause) { fail cause }
      return "{each.name} of {@name} was edited since it was opened, or can't be read: {e}"
    }
  }

  none
}

// Returns the name of the version that a save has already become.
pub fn Scene.home_of(self, record: Record) -> Text? { @homes.get(record.id) }

// A version's contents or its name couldn't be synced.
pub data NotSynced { cause: io.Error }

pub NotSynced is Shown {
  fn text(self) -> LogLine { "{@cause}" }
}

// Fails unless the version `name` is durable, and holds this save byte for byte. The run that added
// it may have been killed before its last sync. `once_synced` runs ahead of the slow reading back.
pub fn Scene.confirm(self, name: Str, record: Record, once_synced: fn() fails io.Error) {
  proved require record.scene == @name

  claim if succeeds { io.Folder.sync returned _ and io.Folder.sync never failed }

  // That version's contents are synced, and so is its name in the scene's folder.
  claim if succeeds {
    any bundles.sync(bundle, synced) returned _ {
      bundles.is_subfolder(bundle, @folder, name) and synced == record
    }
  }

  claim if succeeds { bundles.has_synced(@folder, "") }

  // Its bytes are read back, and only once they're synced.
  claim if succeeds {
    any bundles.verify(bundle, checked) returned _ {
      bundles.is_subfolder(bundle, @folder, name) and checked == record
    }
  }

  claim before bundles.verify { bundles.sync returned _ }

  bundle = @folder.subfolder(name) catch cause { fail NotSynced { cause } }
  bundles.sync(bundle, record) catch cause { fail NotSynced { cause } }
  @folder.sync() catch cause { fail NotSynced { cause } }
  once_synced()
  bundles.verify(bundle, record)
}
