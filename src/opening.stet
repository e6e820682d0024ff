// Opens a save into a new working folder. It only reads the project and the fallbacks.
import cli
import error
import io
import ./bundles
import ./locations
import ./messages { say, warn }
import ./projects { Listing }
import ./records { Digests, Record, SceneName }
import ./stores
import ./surveys
import ./versions { Version }
import ./working { Memo }

// With no `wanted` version, it opens the latest on the main line.
pub fn open(
  project: cli.File,
  spares: [cli.File],
  scene: SceneName,
  folder: cli.File,
  wanted: Version?,
) {
  if io.stat_no_follow(folder.path()) is not none { fail io.error(folder.path(), :exists) }
  if stores.find(project, scene, spares).would_be_in_save(real_path_of_new(folder)) {
    fail error.other("{folder} would be part of a version or a stranded save")
  }

  source = find_version(project, surveys.survey(project, [], scene).listing, scene, wanted)
  memo = Memo { project_paths: projects.known_paths(project), scene, came_from: source.came_from }
  (files, warning) = choose_files(source)

  // A save loses its name before any of its files. So if it still has it, none was missed above.
  bundle = source.open()
  working.create(folder, memo, files, name => bundle.open(name))
  if warning is some(line) { warn(line) }
  say("opened {scene} {source.name} in {folder.text()}")
}

fn real_path_of_new(folder: cli.File) -> Text {
  parent = io.real_path("{folder.setting().parent_folder()}")
  "{parent.trim_suffix("/")}/{locations.split(locations.absolute(folder.text())).1}"
}

// The save that's to be opened.
data Source {
  store: Path,         // the project or a fallback
  below: Text,         // its path there
  name: Text,          // what messages call it
  record: Record?,     // none if it counts as made by hand
  came_from: Version,  // what saves from the working folder come from
}

fn Source.open(self) -> io.Folder { io.Folder.open_to_read(@store).subfolder(@below) }

fn find_version(project: cli.File, listing: Listing, scene: Str, wanted: Version?) -> Source {
  if not listing.problems.is_empty() { fail error.other("the versions of {scene} can't be read") }
  stored = listing.stored
  version = wanted
    else stored.last_where(each => each.version.is_main())?.version
    else fail error.other("{scene} has no main version")

  at = stored.find_where(each => each.name == "{version}")
    else stored.find_where(each => each.version == version)
    else fail error.other("{scene} has no version {version}")

  name = stored[at].name
  is_by_hand = projects.history_of(stored, scene)[at].origin is none
  record = if is_by_hand { none } else { stored[at].record }
  Source { store: project.path(), below: "{scene}/{name}", name, record, came_from: version }
}

// Returns the files to copy, with a warning unless they're the ones that were saved.
fn choose_files(source: Source) -> (Digests, LogLine?) {
  bundle = source.open()
  record = source.record
    else return (files_as_they_are(bundle), "{source.name} was made by hand, so it's opened as is")

  bundles.verify_files(bundle, record.files) catch e {
    if e is io.Error(cause) and not bundles.counts_as_edit(cause) { fail cause }
    return (files_as_they_are(bundle), "{source.name} was edited, so it's opened as is: {e}")
  }

  (record.files, none)
}

// A link or a pipe fails the copy, which would otherwise be silently incomplete.
fn files_as_they_are(bundle: io.Folder) -> Digests {
  var files = Map<Text, Text>()
  for entry in bundle.walk(enter: _ => true) {
    is_ours = entry.name == records.file_name or entry.name == working.memo_name
    if entry.stat.kind != :folder and not is_ours {
      files[entry.name] = records.digest(bundle.open(entry.name))
    }
  }

  if files.is_empty() { fail error.other("{bundle.name} has no files") }
  files
}
