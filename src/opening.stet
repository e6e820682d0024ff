// Opens a save into a new working folder. It only reads the project and the fallbacks.
import cli
import error
import io
import ./bundles
import ./locations
import ./messages { say, warn }
import ./projects
import ./records { Digests, Record, SceneName }
import ./stores
import ./surveys { Survey }
import ./versions { Version }
import ./working { HiddenFile }

pub type Wanted = version(Version) | latest(artist: Text)

pub fn open(
  project: cli.File,
  fallback_folders: [cli.File],
  scene: SceneName,
  folder: cli.File,
  wanted: Wanted,
) {
  claim never uses files except [files.read, working.create]
  claim succeeds == (working.create returned _)

  // The folder gets the files that were chosen, and any warning about them comes before "opened".
  claim before say {
    any choose_files returned (chosen, warning) {
      is_copied = any working.create(_, _, files, _) returned _ { files == chosen }
      is_copied
        and (warning is none or any warn(line) returned _ { identical(warning, some(line)) })
    }
  }

  // Saves from it are compared with the files that it got, or as the stranded save would have been.
  claim before working.create(_, hidden_file, files, _) {
    any choose_files(source) returned _ {
      if source.is_stranded {
        source.record is some(record)
          and hidden_file.came_from == record.origin.came_from
          and hidden_file.opened_files == record.opened_files
      } else {
        hidden_file.came_from == source.came_from and hidden_file.opened_files == files
      }
    }
  }

  if io.stat_no_follow(folder.path()) is not none { fail io.error(folder.path(), :exists) }
  if stores.find(project, scene, fallback_folders).would_be_in_save(real_path_of_new(folder)) {
    fail error.other("{folder} would be part of a version or a stranded save")
  }

  // A version that's asked for can only be in the project.
  survey = surveys.survey(project, if wanted is :version(_) { [] } else { fallback_folders }, scene)
  survey.warn_of_unseen()
  source = match wanted {
    :version(version) => find_version(project, survey, version)
    :latest(artist) => find_latest(project, survey, artist)
  }

  (files, warning) = choose_files(source)
  hidden_file = HiddenFile {
    project_paths: projects.known_paths(project),
    scene,
    came_from: source.came_from,
    opened_files: if source.is_stranded { source.record?.opened_files } else { files },
  }

  // A save loses its name before any of its files. So if it still has it, none was missed above.
  bundle = source.open()
  working.create(folder, hidden_file, files, name => bundle.open(name))
  if warning is some(line) { warn(line) }
  if source.is_stranded {
    say("opened {scene} in {folder.text()}, from {source.name}")
  } else {
    say("opened {scene} {source.name} in {folder.text()}")
  }
}

fn real_path_of_new(folder: cli.File) -> Text {
  parent = io.real_path("{folder.setting().parent_folder()}")
  "{parent.trim_suffix("/")}/{locations.split(locations.absolute(folder.text())).1}"
}

// The save that's to be opened.
data Source {
  store: Path,         // the project or a fallback
  below: Text,         // its path there
  name: Text,          // what messages call it
  record: Record?,     // none if it counts as made by hand
  came_from: Version,  // what saves from the working folder come from
  is_stranded: Bool = false,
}

fn Source.open(self) -> io.Folder { io.Folder.open_to_read(@store).subfolder(@below) }

// Returns the artist's newest save if that's stranded, and otherwise the latest main version.
fn find_latest(project: cli.File, survey: Survey, artist: Str) -> Source {
  newest = survey.newest_save(artist)
  if newest is some(:stranded(save)) {
    return Source {
      store: save.fallback,
      below: save.name,
      name: "{save.path()}",
      record: save.record,
      came_from: save.record.origin.came_from,
      is_stranded: true,
    }
  }

  if newest is some(:stored(own)) and not own.version.is_main() {
    warn("your newest save of {survey.scene} is the side version {own.name}")
  }

  latest = survey.latest_main() else fail error.other("found no main version of {survey.scene}")
  find_version(project, survey, latest)
}

fn find_version(project: cli.File, survey: Survey, version: Version) -> Source {
  scene = survey.scene
  if not survey.listing.problems.is_empty() {
    fail error.other("the versions of {scene} can't be read")
  }

  stored = survey.find(version) else fail error.other("{scene} has no version {version}")
  (name, record) = (stored.name, stored.record())
  Source { store: project.path(), below: "{scene}/{name}", name, record, came_from: version }
}

// Returns the files to copy, with a warning unless they're the ones that were saved.
fn choose_files(source: Source) -> (Digests, LogLine?) {
  claim if succeeds and result.1 is none { source.record?.files == result.0 }

  bundle = source.open()
  record = source.record
    else return (files_as_they_are(bundle), "{source.name} was made by hand, so it's opened as is")

  bundles.verify_files(bundle, record.files) catch e {
    if e is io.Error(cause) and not bundles.counts_as_edit(cause) { fail cause }
    return (files_as_they_are(bundle), "{source.name} was edited, so it's opened as is: {e}")
  }

  (record.files, none)
}

// A link or a pipe fails the copy, which would otherwise be silently incomplete.
fn files_as_they_are(bundle: io.Folder) -> Digests {
  var files = Map<Text, Text>()
  for entry in bundle.walk(enter: _ => true) {
    is_ours = entry.name == records.file_name or entry.name == working.hidden_file_name
    if entry.stat.kind != :folder and not is_ours {
      files[entry.name] = records.digest(bundle.open(entry.name))
    }
  }

  if files.is_empty() { fail error.other("{bundle.name} has no files") }
  files
}
