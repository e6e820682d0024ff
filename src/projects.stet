// The project folder. It has a folder for each scene, which has a bundle for each version.
import cli
import io
import ./locations

// An unmounted share usually leaves an empty folder, and a save there would vanish under the mount
// when it came back. So a folder only counts as the project if it has this file.
const marker_name = ".homeward-project"

pub data NotAProject { path: Text }

pub NotAProject is Shown {
  fn text(self) -> LogLine { "{@path}: not mounted, or not set up with `homeward init`" }
}

pub fn init(path: Path) {
  io.Folder.open_or_create(path).save(marker_name, "This folder is a homeward project.\n")
}

pub fn open(path: Path) -> io.Folder {
  project = io.Folder.open_to_edit(path)
  fail_if_unmarked(project)
  project
}

pub fn fail_if_unmarked(project: io.Folder) {
  if not project.exists(marker_name) { fail NotAProject { path: project.name } }
}

// Returns the paths that a record may know this project by: as it's given, as it was formerly, and
// with links resolved.
pub fn known_paths(project: cli.File, former_paths: [Text] = []) -> List<Text> {
  var paths: List<Text> = [locations.absolute(project.text())]
  for path in former_paths { paths.push(locations.absolute(path)) }

  // A project that's away can't be resolved, and whatever opens it reports that.
  resolved = io.real_path(project.path()) catch _ { return paths }
  paths + [resolved]
}
