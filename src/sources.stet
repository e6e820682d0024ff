// The artist's files that go into one save.
import cli
import error
import file_details
import io
import system { FileTime }
import ./locations { SceneFile }
import ./messages { warn }
import ./records
import ./stores { Stores }
import ./working

pub type Sources {
  choice: Choice,
  files: Map<Text, Source> = Map(),  // by path in the save
  with_saves: List<Path> = [],       // the folders whose earlier saves were left out

  // A folder's time counts too, since it shows when a file came or went.
  pub readonly last_edit: Moment = Moment.epoch(),
}

data Choice { scene: SceneFile, companions: List<cli.File>, stores: Stores, working_folder: Path? }

// A file that's missing has no state, and fails when it's read.
data Source { path: Path, state: State? }

// A program can put back a file's modification time, but not the time of its last change.
data State { inode: Int, size: Int, modified: FileTime, changed: FileTime }

pub data NameClash { name: Text }

pub NameClash is Shown {
  fn text(self) -> LogLine { "two of the files would both be saved as {@name}" }
}

// A companion below the scene's folder keeps its path from there, so that the scene's relative
// references still work. Any other goes beside the scene. A companion may be a folder. With
// none, a working folder is saved whole. A scene that's named by a link takes the link's name.
pub fn gather(
  scene: SceneFile,
  companions: [cli.File],
  stores: Stores,
  working_folder: Path?,
) -> Sources {
  as_named = scene.as_named()
  if is_hidden_file(scene.real.absolute_path) or is_hidden_file(as_named.absolute_path) {
    fail error.other("{as_named.path} never goes into a save")
  }

  var sources = Sources { choice: Choice { scene, companions, stores, working_folder } }
  sources.add(locations.split(as_named.absolute_path).1, scene.real.path)
  if working_folder is some(folder) and companions.is_empty() {
    sources.add_folder("", folder, stores)
  }

  for companion in companions {
    path = locations.absolute(companion.text())
    (folder, name) = locations.split(path)
    if io.stat(companion.path())?.kind != :folder {
      if is_hidden_file(name) { continue }
      sources.add("{scene.way_to(folder) else ""}{name}", companion.path())
    } else {
      prefix = scene.way_to("{path}/") else "{name}/"
      sources.add_folder(prefix, companion.path(), stores)
    }
  }

  sources.fail_if_file_is_folder()
  sources
}

fn is_hidden_file(path: Str) -> Bool { path.split('/').last() == working.hidden_file_name }

// No name can be both a file and a folder that leads to another.
fn Sources.fail_if_file_is_folder(self) {
  for name, _ in @files {
    for at, byte in name.bytes {
      if byte != '/' { continue }
      folder = name[..at]
      if folder == records.file_name or @files.has(folder) { fail NameClash { name: folder } }
    }
  }
}

// A link or a pipe in the folder fails the save, which would otherwise be silently incomplete.
fn Sources.add_folder(edit self, prefix: Str, folder: Path, stores: Stores) {
  var has_saves = false
  entries = io.walk(folder, below => {
    is_save = stores.has_save_at(folder, below)
    if is_save { has_saves = true }
    not is_save
  })

  if io.stat(folder) is some(stat) { @note_edit(stat.modified) }
  if has_saves { @with_saves.push(folder) }
  for entry in entries {
    name = "{prefix}{entry.name}"
    if is_hidden_file(name) { continue }
    match entry.stat.kind {
      :folder => @note_edit(entry.stat.modified)
      // A working folder that began as a copy of a version still has that version's record.
      :file => if name != records.file_name { @add(name, entry.path) }
      :link => fail io.error(entry.path, :link)
      else => fail io.error(entry.path, :not_file)
    }
  }
}

fn Sources.add(edit self, name: Str, path: Path) {
  if @files.get(name) is some(earlier) {
    if io.is_same_file(earlier.path, path) { return }
    fail NameClash { name }
  }

  if name == records.file_name { fail NameClash { name } }
  state = file_details.metadata(path, follow: true).map(found => State {
    inode: found.inode,
    size: found.size,
    modified: found.modified,
    changed: found.changed,
  })

  if state is some(known) { @note_edit(known.modified) }
  @files[name] = Source { path, state }
}

pub fn Sources.warn_of_left_out(self) {
  for folder in @with_saves { warn("leaving out the earlier saves that are in {folder}") }
}

fn Sources.note_edit(edit self, modified: FileTime) {
  @last_edit = max(@last_edit, modified.moment())
}

// Lists the files again, and returns true if none has come, gone or been changed.
pub fn Sources.are_unchanged(self) -> Bool {
  Choice { scene, companions, stores, working_folder } = @choice
  now = gather(scene, companions, stores, working_folder) catch _ { return false }
  now.files.size == @files.size
    and @files.all((name, file) => now.files.get(name) is some(same) and same.state == file.state)
}

pub fn Sources.open(self, name: Str) -> io.File {
  file = @files.get(name) else panic("the name is one of the sources")
  file_details.open_regular_file(file.path)
}

pub fn Sources.digests(self) -> records.Digests {
  var digests = Map<Text, Text>()
  for name, _ in @files { digests[name] = records.digest(@open(name)) }
  digests
}
