// The command line.
import cli
import error
import io
import tasks
import unix { Process }
import ./accounts
import ./bundles
import ./fallbacks
import ./locations
import ./messages { list, say, warn }
import ./opening
import ./projects
import ./records { Record, SceneName }
import ./returning
import ./saving
import ./scenes
import ./snapshots
import ./surveys
import ./unchanged
import ./versions { Version }
import ./working

// Another project's save is never brought home, and its fallback copy is never removed.
claim before returning.add_version(_, stranded, _) { is_for_this_project(stranded.record) }
claim before returning.finish(_, _, stranded, _, _) { is_for_this_project(stranded.record) }
claim before fallbacks.Stranded.remove(stranded) { is_for_this_project(stranded.record) }

spec fn is_for_this_project(record: Record) -> Bool {
  any projects.known_paths returned paths { paths.has(record.project) }
}

// A save only gets into the project as it's made, or by way of `add_version`.
claim never uses bundles.deposit except [scenes.Scene.add, fallbacks.strand]
claim never uses scenes.Scene.add except [saving.save_at_home, returning.add_version]
claim never uses returning.add_version except [returning.return_scene]

// The only other draft that gets a name is a working folder's.
claim never uses bundles.publish except [bundles.deposit, working.create]

// A fallback copy is only removed once the project's copy of that same save has been confirmed.
claim before fallbacks.Stranded.remove(stranded) {
  any scenes.Scene.confirm(_, _, record, _) returned _ { record == stranded.record }
}

// A version that was already there is only synced where the claims about its note apply, or where
// it's claimed that no fallback copy of it was found.
claim never uses bundles.sync except [returning.return_scene, unchanged.confirm]

// Nothing else removes a save. The others only remove their own failed attempt, or a leftover.
claim never uses io.Folder.remove_tree except [
  fallbacks.Stranded.remove,
  bundles.deposit,
  working.create,
  bundles.sweep,
]

// A save's files are only deleted under a scratch name, and only these can give it such a name.
claim before io.Folder.remove_tree(_, name, _) { bundles.is_scratch(name) }
claim never uses io.Folder.rename_new except [bundles.publish, bundles.discard, bundles.sweep]
claim never uses bundles.discard except [bundles.deposit, working.create, fallbacks.Stranded.remove]

// The only other thing that's deleted is a note, by the call that left it.
claim never uses io.Folder.remove except [fallbacks.Stranded.remove_note]
claim never uses fallbacks.Stranded.remove_note except [returning.confirm_under_note]

// These are the only ways that it changes files. None of the calls that replace a file is among
// them.
claim never uses files except [
  files.read,
  projects.init,
  io.Folder.open_to_edit,
  io.Folder.make_folders,
  io.Folder.create_new,
  io.Folder.open_to_write,
  io.Folder.rename_new,
  io.Folder.remove,
  io.Folder.remove_tree,
  io.Folder.sync,
  io.Folder.lock,
  io.File.add,
  io.File.sync,
  io.File.lock,
  io.sync_parent,
  accounts.name_in_directory,  // It only runs `id -un`, as package.stet says.
]

// A lost print ends the run or changes its exit code. That only suits a listing or the help.
claim never uses Console.print except [status, list_history, cli.read, cli.report, io.write_stdout]

// Saves scenes as versions in a project folder, or in a fallback folder when that fails.
data Homeward {
  project: cli.File,                 // the studio's project folder
  fallback_folders: List<cli.File>,  // a spare folder; repeat it, in the order to try them
  command: Command,
}

type Command =
  | init  // set up the project folder
  | save(scene: cli.File, companions: List<cli.File>, Save)  // save a scene and its companions
  | status  // list the stranded saves, oldest first
  | bring_home(Return)  // bring the stranded saves home
  | history(scene: SceneName)  // list a scene's versions, and then its stranded saves
  | open(scene: SceneName, folder: cli.File, Open)  // copy a save into a new working folder

data Save {
  came_from: Version?,  // the version that you opened (default: the working folder's, or none)
  name: SceneName?,     // the scene's name (default: its file's, without the extension)
  artist: Text?,        // who is saving (default: user@host)
  if_changed: Bool,     // add no save if the files are those of your last one
}

data Return {
  formerly: List<Text>,  // a path that the project had when the saves were made
  every: Interval?,      // keep running, and look again this often, as in 30s
}

data Open {
  version: Version?,  // the version to open (default: the latest, or your stranded save)
  artist: Text?,      // who is opening it (default: user@host)
}

type Interval = Duration where it > 0s, "must be more than 0s"

Homeward is cli.Cli {
  project as "-p --project FOLDER"
  fallback_folders as "-f --fallback FOLDER"
  command as "COMMAND"
}

Save is cli.Cli {
  came_from as "--from VERSION", name as "--name NAME", artist as "--artist NAME"
}

Return is cli.Cli { formerly as "--formerly FOLDER", every as "--every DURATION" }
Open is cli.Cli { version as "--version VERSION", artist as "--artist NAME" }
Command is cli.Cli { bring_home as "return" }

fn default_scene_name(scene: cli.File) -> SceneName {
  path = locations.absolute(scene.text())
  (stem, _) = locations.split(path).1.cut_last('.')
  SceneName.of(stem) else fail error.other("{scene} can't name a scene, so give --name")
}

// The host is included because studios often share one login among their workstations.
fn default_artist() -> Text {
  :ok(host) = Process.host_name() else fail error.other("the host has no name, so give --artist")
  if Env.get("USER") is some(user) { "{user}@{host}" } else { "{accounts.current_name()}@{host}" }
}

fn save(
  project: cli.File,
  fallback_folders: [cli.File],
  scene: cli.File,
  companions: [cli.File],
  options: Save,
) {
  claim succeeds == (saving.save returned _ or unchanged.find_same returned some(_))

  // Only --if-changed skips a save. It compares the files once the stranded saves have had their
  // turn, and it adds no save if they're the same.
  claim if not options.if_changed { unchanged.find_same never called }
  claim before unchanged.find_same { returning.catch_up returned _ }
  claim before saving.save { unchanged.find_same never returned some(_) }

  // The save is for the --from that was given, if any.
  claim before saving.save(asked) { asked.request.came_from == options.came_from }

  began = Clock.now()
  name = options.name else default_scene_name(scene)
  artist = options.artist else default_artist()
  request = snapshots.Request {
    project,
    fallback_folders,
    scene_file: scene,
    companions,
    scene: name,
    artist,
    came_from: options.came_from,
  }

  var snapshot = snapshots.read(request, began)
  snapshot.files.warn_of_left_out()
  returning.catch_up(request)

  if options.if_changed and unchanged.find_same(edit snapshot) is some(same) {
    return match same {
      :stored(version) => say("{name} is already saved as {version.name}")
      :stranded(stranded) => say("{name} is already saved in a fallback: {stranded.path()}")
    }
  }

  match saving.save(edit snapshot) {
    :at_home(version) => say("saved {name} as {version}")
    :stranded(path) => say("saved {name} in a fallback: {path}")
  }
}

fn describe(record: Record) -> Text {
  "from {record.origin.came_from} by {record.origin.artist} at {record.saved_at}"
}

fn status(project: cli.File, fallback_folders: [cli.File]) -> u8 {
  claim never uses files except [files.read]

  known_paths = projects.known_paths(project)
  findings = fallbacks.discover(fallback_folders)
  for stranded in findings.saves {
    summary = "{stranded.record.scene} {describe(stranded.record)}"
    if known_paths.has(stranded.record.project) {
      list("{summary}: {stranded.path()}")
    } else {
      list("{summary}, for the project {stranded.record.project}: {stranded.path()}")
    }
  }

  findings.warn_of_unseen()
  if findings.problems.is_empty() { 0 } else { 1 }
}

fn list_history(project: cli.File, fallback_folders: [cli.File], scene: SceneName) -> u8 {
  claim never uses files except [files.read]

  survey = surveys.survey(project, fallback_folders, scene)
  survey.warn_of_unseen()
  stored = survey.listing.stored
  for each in stored {
    match each.made {
      :by_save(record) => list("{each.name} {describe(record)}")
      :by_hand(_) => list("{each.name} made by hand")
    }
  }

  for stranded in survey.waiting {
    list("{scene} {describe(stranded.record)}: {stranded.path()}")
  }

  if stored.is_empty() and survey.waiting.is_empty() {
    fail error.other("found no save of {scene}")
  }

  if survey.is_complete() { 0 } else { 1 }
}

fn open(
  project: cli.File,
  fallback_folders: [cli.File],
  scene: SceneName,
  folder: cli.File,
  options: Open,
) {
  wanted: opening.Wanted = match options.version {
    some(version) => :version(version)
    none => :latest(options.artist else default_artist())
  }

  opening.open(project, fallback_folders, scene, folder, wanted)
}

// With --every, this polls, since inotify sees neither a mount nor space coming free on a server.
fn bring_home(project: cli.File, fallback_folders: [cli.File], options: Return) -> u8 {
  claim if succeeds {
    last returning.bring_home returned outcome and (result == 0) == outcome.problems.is_empty()
  }

  var already_said = Set<Text>()
  loop {
    report = returning.bring_home(project, fallback_folders, options.formerly)
    lines = report.lines()
    for line in lines {
      if not already_said.has("{line}") { warn(line) }
    }

    exit_code: u8 = if report.problems.is_empty() { 0 } else { 1 }
    interval = options.every else return exit_code
    if tasks.sleep(interval) is not :woke { return exit_code }
    already_said = Set.of(lines.map(line => "{line}"))
  }
}

fn main() -> u8 {
  claim if save failed { result == 1 }
  claim if save returned _ { result == 0 }
  claim if bring_home failed { result == 1 }
  claim every bring_home returned exit_code { result == exit_code }

  Homeward { project, fallback_folders, command } = cli.read<Homeward>("homeward") catch e {
    return cli.report(e)
  }

  match command {
    :init => projects.init(project.path()) catch e { return io.report(1, "homeward: {e}") }
    :status => return status(project, fallback_folders) catch e { io.report(1, "homeward: {e}") }
    :history(scene) => return list_history(project, fallback_folders, scene) catch e {
      io.report(1, "homeward: {e}")
    }
    :open(scene, folder, options) => open(
      project, fallback_folders, scene, folder, options,
    ) catch e {
      return io.report(1, "homeward: NOT OPENED: {e}")
    }
    :bring_home(options) => return bring_home(project, fallback_folders, options) catch e {
      io.report(1, "homeward: {e}")
    }
    :save(scene, companions, options) => save(
      project, fallback_folders, scene, companions, options,
    ) catch e {
      return io.report(1, "homeward: NOT SAVED: {e}")
    }
  }

  0
}
