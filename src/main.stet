// The command line.
import cli
import error
import io
import unix { Process }
import ./fallbacks
import ./locations
import ./projects
import ./records { Record, SceneName }
import ./saving
import ./sources
import ./versions { Version }

// Saves scenes as versions in a project folder, or in a fallback folder when that fails.
data Homeward {
  project: cli.File,       // the studio's project folder
  spares: List<cli.File>,  // a spare folder; repeat it, in the order to try them
  command: Command,
}

type Command =
  | init  // set up the project folder
  | save(scene: cli.File, companions: List<cli.File>, Save)  // save a scene and its companions
  | status  // list the stranded saves, oldest first

data Save {
  came_from: Version?,  // the version that you opened, unless the scene is new
  name: SceneName?,     // the scene's name (default: its file's, without the extension)
  artist: Text?,        // who is saving (default: user@host)
}

Homeward is cli.Cli {
  project as "-p --project FOLDER"
  spares as "-f --fallback FOLDER"
  command as "COMMAND"
}

Save is cli.Cli {
  came_from as "--from VERSION", name as "--name NAME", artist as "--artist NAME"
}

fn default_scene_name(scene: cli.File) -> SceneName {
  path = locations.absolute(scene.text())
  (stem, _) = locations.split(path).1.cut_last('.')
  SceneName.of(stem) else fail error.other("{scene} can't name a scene, so give --name")
}

// The host is included because studios often share one login among their workstations.
fn default_artist() -> Text {
  :ok(host) = Process.host_name() else fail error.other("the host has no name, so give --artist")
  if Env.get("USER") is some(user) { "{user}@{host}" } else { "{Process.user()}@{host}" }
}

fn save(
  project: cli.File,
  spares: [cli.File],
  scene: cli.File,
  companions: [cli.File],
  options: Save,
) {
  files = sources.gather(scene, companions)
  record = saving.new_record(
    locations.absolute(project.text()),
    options.name else default_scene_name(scene),
    options.artist else default_artist(),
    options.came_from else versions.blank,
    files,
  )
  match saving.save(project.path(), spares, record, files) {
    :at_home(version) => Console.line("saved {record.scene} as {version}")
    :stranded(path) => Console.line("saved {record.scene} in a fallback: {path}")
  }
}

fn status(project: cli.File, spares: [cli.File]) -> u8 {
  claim never uses files except [files.read]

  here = locations.absolute(project.text())
  findings = fallbacks.discover(spares)
  for stranded in findings.saves {
    Record { scene, origin, saved_at, .. } = stranded.record
    summary: LogLine = "{scene} from {origin.came_from} by {origin.artist} at {saved_at}"
    if stranded.record.project == here {
      Console.line("{summary}: {stranded.path()}")
    } else {
      Console.line("{summary}, for the project {stranded.record.project}: {stranded.path()}")
    }
  }

  for path in findings.missing { Log.line("homeward: the fallback {path} is missing") }
  for problem in findings.problems { Log.line("homeward: {problem}") }
  if findings.problems.is_empty() { 0 } else { 1 }
}

fn main() -> u8 {
  Homeward { project, spares, command } = cli.read<Homeward>("homeward") catch e {
    return cli.report(e)
  }

  match command {
    :init => projects.init(project.path()) catch e { return io.report(1, "homeward: {e}") }
    :status => return status(project, spares) catch e { io.report(1, "homeward: {e}") }
    :save(scene, companions, options) => save(project, spares, scene, companions, options) catch e {
      return io.report(1, "homeward: NOT SAVED: {e}")
    }
  }

  0
}
