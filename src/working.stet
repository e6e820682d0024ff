// A working folder: a copy of a save, with a hidden file that says what was opened.
import cli
import file_details
import io
import json { Json }
import ./bundles
import ./fallbacks
import ./locations { SceneFile }
import ./messages { warn }
import ./projects
import ./records { Digests, SceneName }
import ./versions { Version }

pub const hidden_file_name = ".homeward-opened.json"

pub data HiddenFile {
  project_paths: List<Text>,  // the paths that the project was known by
  scene: SceneName,
  came_from: Version,
  opened_files: Digests?,  // that version's files, unless a stranded save didn't record them
}

pub HiddenFile is Json { is_saved = true }

// Makes a working folder, which appears whole or not at all. It replaces nothing. If it succeeds,
// the folder is durable.
pub fn create(
  folder: cli.File,
  hidden_file: HiddenFile,
  files: Digests,
  open_source: fn(Str) -> io.File fails io.Error,
) {
  claim if succeeds { io.File.sync never failed and io.Folder.sync never failed }

  // It writes no other files than these and the hidden file.
  claim before io.Folder.create_new(_, name, _, _, _) {
    name == hidden_file_name or files.has(name)
  }

  // What gets the name is the very draft that was written, synced and read back.
  claim before io.Folder.rename_new(parent, from, _, _, _) {
    io.Folder.rename_new returned _ or is_finished_draft(parent, from, files)
  }

  // It got its name, and a sync came after that.
  claim if succeeds { io.Folder.rename_new.calls.size == 1 }
  claim if succeeds {
    after io.Folder.rename_new(parent, _, _, _, _) returned _ { bundles.has_synced(parent, "") }
  }

  // It only takes back the name that it has just given.
  claim before bundles.discard(_, name, _) { io.Folder.rename_new(to: name) returned _ }

  path = locations.absolute(folder.text())
  (_, name) = locations.split(path)
  parent = open_parent(folder)
  _lock = fallbacks.hold_off_sweeps(parent)  // It may be a fallback, as a home folder often is.
  bundles.publish(parent, name, draft => {
    bundles.write_synced(
      draft,
      files,
      hidden_file_name,
      "{json.pretty(json.encode(hidden_file))}\n",
      open_source,
    )
    bundles.verify_files(draft, files)
  })

  parent.sync() catch e {
    take_back(folder, name, files) catch cause { warn("couldn't take back {folder}: {cause}") }
    fail e
  }
}

spec fn is_finished_draft(parent: io.Folder, name: Str, files: Digests) -> Bool {
  any io.Folder.subfolder(folder, path) returned draft {
    is_written = any bundles.write_synced(target, written, label_name, _, _) returned _ {
      identical(target, draft) and written == files and label_name == hidden_file_name
    }

    is_verified = any bundles.verify_files(target, checked) returned _ {
      identical(target, draft) and checked == files
    }

    identical(folder, parent) and path == name and is_written and is_verified
  }
}

fn open_parent(folder: cli.File) -> io.Folder {
  io.Folder.open_to_edit("{folder.setting().parent_folder()}")
}

// Removes a folder whose name couldn't be synced, unless the artist has already worked in it.
fn take_back(folder: cli.File, name: Str, files: Digests) {
  // The handle that failed a sync fails every later one, and no later run clears up here.
  parent = open_parent(folder)
  made = parent.subfolder(name)
  bundles.discard(parent, name, () => {
    bundles.verify_files(made, files)
    bundles.fail_if_stray_file_in(made, files, hidden_file_name)
  })
}

pub data WorkingFolder { path: Path, hidden_file: HiddenFile }

// Returns the folder that a scene's file is in, if that was opened for this project and scene. If
// it has no hidden file, the folder of the file's link is tried. A hidden file that can't be used
// only gets a warning, since it mustn't stop a save.
pub fn recall(scene_file: SceneFile, project: cli.File, scene: Str) -> WorkingFolder? {
  found = (look_in(scene_file.real.folder) else look_in(try scene_file.link?.folder)) catch e {
    warn("can't read {e.path}, so this isn't saved as a working folder: {e.problem}")
    return none
  }

  folder = try found
  hidden_file = folder.hidden_file
  is_same_project = projects.known_paths(project).any(known => hidden_file.project_paths.has(known))
  if is_same_project and hidden_file.scene == scene { return folder }

  what: LogLine = if is_same_project { "the scene {hidden_file.scene}" } else { "another project" }
  warn("{hidden_file_in(folder.path)} is for {what}, so this isn't saved as a working folder")
  none
}

fn hidden_file_in(folder: Path) -> Path { "{folder}/{hidden_file_name}" }

data Unreadable { path: Path, problem: LogLine }

// Returns none if the folder has no hidden file.
fn look_in(folder: Path) -> WorkingFolder? {
  path = hidden_file_in(folder)
  {
    if io.stat_no_follow(path) is none { return none }
    hidden_file = json.decode_saved<HiddenFile>(file_details.open_regular_file(path).read_all())
    WorkingFolder { path: folder, hidden_file }
  } catch e {
    fail Unreadable { path, problem: "{e}" }
  }
}
