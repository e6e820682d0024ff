// Brings stranded saves home. It keeps no state of its own: a save is home if a version has its
// record. So after a crash at any point, it's enough to run it again. The one thing that it has to
// remember is a sync that may have failed (see `confirm_under_note`).
import cli
import io
import uuid { Uuid }
import ./bundles
import ./catalog
import ./fallbacks { Stranded }
import ./messages { say, warn }
import ./projects
import ./records
import ./scenes
import ./snapshots { Request }

pub type Report {
  pub notes: List<LogLine> = [],     // what was passed over, and may be just as it should be
  pub problems: List<LogLine> = [],  // why a save is still in a fallback
  unsynced: List<LogLine> = [],      // the problems that leave a version unsynced, and with no note
}

pub fn Report.lines(self) -> List<LogLine> { @notes + @problems }

// The save is confirmed at home and its copy is removed, or another run had already taken it.
spec fn is_settled(save: Stranded) -> Bool {
  is_removed = any fallbacks.Stranded.remove(removed) returned _ { identical(removed, save) }
  is_removed or any fallbacks.Stranded.open(opened) returned none { identical(opened, save) }
}

// Prints a line for each save as it comes home.
pub fn bring_home(project: cli.File, fallback_folders: [cli.File], former_paths: [Text]) -> Report {
  // Unless it reports a problem, it has dealt with every save that it found for this project.
  claim if succeeds and result.problems.is_empty() {
    any fallbacks.discover returned found {
      found.problems.is_empty() and any projects.known_paths returned paths {
        every save in found.saves {
          if paths.has(save.record.project) { is_settled(save) }
        }
      }
    }
  }

  known_paths = projects.known_paths(project, former_paths)
  for fallback in fallback_folders {
    fallbacks.sweep(fallback.path()) catch e { bundles.warn_of_leftover(e) }
  }

  findings = fallbacks.discover(fallback_folders)
  var report = Report { problems: findings.problems }
  for path in findings.missing { report.notes.push("the fallback {path} is missing") }

  for save in findings.saves {
    if not known_paths.has(save.record.project) {
      report.notes.push("left {save.path()}, which is for the project {save.record.project}")
    }
  }

  ours = findings.saves.filter(save => known_paths.has(save.record.project))
  by_scene = group_by_scene(ours)
  for name, saves in by_scene {
    invariant if report.problems.is_empty() {
      every done, group in by_scene {
        _rest.has(done) or every save in group { is_settled(save) }
      }
    }

    return_scene(project.path(), name, saves, [], edit report) catch e {
      report.problems.push("can't bring {name} home yet: {e}")
    }
  }

  prove if report.problems.is_empty() {
    every save in ours { is_settled(save) }
  }

  report
}

fn group_by_scene(saves: [Stranded]) -> Map<Text, List<Stranded>> {
  proved require fallbacks.is_oldest_first(saves)

  claim every name, group in result {
    fallbacks.is_oldest_first(group) and every save in group {
      save.record.scene == name and any given in saves { identical(given, save) }
    }
  }

  claim every save in saves {
    result.get(save.record.scene) is some(group) and any kept in group { identical(kept, save) }
  }

  saves.group_by(save => save.record.scene)
}

spec fn is_own(save: Stranded, request: Request) -> Bool {
  save.record.scene == request.scene and save.record.origin.artist == request.artist
}

// Brings home one artist's saves of a scene, ahead of a new one. If that got there first, they
// could only be side versions. Whatever goes wrong here mustn't stop the new save. It only tells of
// a version that may not be on the disk, and the next `bring_home` reports the rest. A copy that
// holds one of the new save's files is left for later.
pub fn catch_up(request: Request) {
  claim before add_version(_, save, _) { is_own(save, request) }
  claim before finish(_, _, save, _, _) { is_own(save, request) }

  Request { project, fallback_folders, scene, artist, .. } = request
  known_paths = projects.known_paths(project)
  saves = fallbacks.discover(fallback_folders).saves.filter(save => {
    record = save.record
    known_paths.has(record.project) and record.scene == scene and record.origin.artist == artist
  })

  if saves.is_empty() { return }

  var report = Report {}
  inputs = [request.scene_file] + request.companions
  return_scene(project.path(), scene, saves, inputs, edit report) catch _ {}
  for problem in report.unsynced { warn(problem) }
}

spec fn is_home(id: Uuid) -> Bool {
  was_there = any catalog.read_record returned found { found?.id == id }
  was_there or any bundles.deposit(_, _, added, _) returned _ { added.id == id }
}

// If the project can't take a save, the later ones wait too, to keep their order. But a fallback
// copy that can't be read doesn't hold them up, since it may never mend.
fn return_scene(
  project: Path,
  name: Str,
  saves: [Stranded],
  inputs: [cli.File],
  edit report: Report,
) {
  proved require every save in saves { save.record.scene == name }
  proved require fallbacks.is_oldest_first(saves)

  // A save is only added if no version has its record: none that was there, and none from this run.
  claim before bundles.deposit(_, _, record, _) {
    scenes.lock_scene returned _ and not is_home(record.id)
  }

  // It adds them oldest first, and none once the project has refused one.
  claim before bundles.deposit(_, _, record, _) {
    bundles.deposit never failed and every bundles.deposit(_, _, earlier, _) returned _ {
      earlier.origin.stamp <= record.origin.stamp
    }
  }

  // A version that this run didn't add is only synced once a copy of its save has a note.
  claim before bundles.sync(_, record) {
    is_added = any bundles.deposit(_, _, added, _) returned _ { added.id == record.id }
    is_added or any fallbacks.Stranded.leave_note(noted) returned _ { noted.record == record }
  }

  // A save only counts as new here if this run has added it.
  claim before finish(_, _, save, was_there, _) {
    was_there or any bundles.deposit(_, _, added, _) returned _ { added.id == save.record.id }
  }

  // It leaves none behind without saying so.
  claim report.problems.size >= old report.problems.size
  claim if succeeds and report.problems.size == old report.problems.size {
    every save in saves { is_settled(save) }
  }

  var scene = scenes.lock_scene(projects.open(project), name)
  for at, save in saves {
    invariant scene.name == name
    invariant bundles.deposit never failed
    invariant every bundles.deposit(_, _, added, _) returned _ {
      every later in saves[at..] { added.origin.stamp <= later.record.origin.stamp }
    }

    invariant scenes.knows_what_was_read(scene)
    invariant every bundles.deposit(_, _, added, _) returned _ { scene.has_save(added.id) }
    invariant every id in scene.added {
      any bundles.deposit(_, _, added, _) returned _ { added.id == id }
    }

    home = scene.home_of(save.record)
    if home is some(version) {
      fail_if_held(save, saves) catch e {
        report.problems.push(kept_line(save, version, "{e}"))
        continue
      }
    }

    opened = save.open() catch e {
      report.problems.push("kept {save.path()}, which can't be verified: {e}")
      continue
    }

    bundle = opened else continue
    version = home else add_version(edit scene, save, bundle)
    finish(scene, version, save, was_there: home is not none, inputs) catch e {
      problem = kept_line(save, version, "{e}")
      if e is NoNote(_) { report.unsynced.push(problem) }
      report.problems.push(problem)
    }
  }
}

// Fails if a copy has to stay, whatever a reading of it and its version would show. A note is about
// the version, so it holds every copy of that save.
fn fail_if_held(save: Stranded, saves: [Stranded]) {
  claim records.digest never called

  for other in saves {
    if other.record.id == save.record.id { other.fail_if_in_doubt() }
  }

  save.fail_if_has_stray_file()
}

// A watcher only repeats a line that has changed, so each poll has to word this the same way.
fn kept_line(save: Stranded, version: Str, reason: LogLine) -> LogLine {
  "kept {save.path()}, whose version is {version}: {reason}"
}

// Returns the name of the new version.
fn add_version(edit scene: scenes.Scene, save: Stranded, bundle: io.Folder) -> Text {
  proved require save.record.scene == scene.name
  claim scene.name == old scene.name
  claim before scenes.Scene.add(_, _, arrival, _) { arrival is :stranded }

  "{scene.add(save.record, :stranded, name => bundle.open(name))}"
}

data InUse {}

InUse is Shown {
  fn text(self) -> LogLine { "a new save is about to read its files" }
}

// A save is announced by the run that adds its version, or else by the one that removes its copy.
fn finish(scene: scenes.Scene, version: Str, save: Stranded, was_there: Bool, inputs: [cli.File]) {
  proved require save.record.scene == scene.name

  claim before say { scenes.Scene.confirm returned _ }
  claim before say { not was_there or fallbacks.Stranded.remove returned _ }
  claim before scenes.Scene.confirm { fallbacks.Stranded.fail_if_in_doubt returned _ }

  save.fail_if_in_doubt()
  if scene.added.has(save.record.id) {
    scene.confirm(version, save.record, () => {})
  } else {
    confirm_under_note(scene, version, save)
  }

  announcement = "{save.record.scene} is home as {version}, from {save.path()}"
  if not was_there { say(announcement) }
  if inputs.any(input => io.is_within(input.path(), save.path())) { fail InUse {} }
  save.remove()
  if was_there { say(announcement) }
}

data NoNote { cause: io.Error }

NoNote is Shown {
  fn text(self) -> LogLine { "that can't be synced until a note can be left: {@cause}" }
}

// A version that was already there may have been copied in by hand, and never synced. If its sync
// fails, the bytes may be gone from the disk, though a later run could sync them and read them
// back. So the copy has a note for as long as that can't be ruled out.
fn confirm_under_note(scene: scenes.Scene, version: Str, save: Stranded) {
  proved require save.record.scene == scene.name

  // Once the syncs have begun, the note only goes if they all succeed.
  claim before io.Folder.remove {
    bundles.sync never called
      or (bundles.sync returned _ and scene.has_synced_names() and io.Folder.sync never failed)
  }

  save.leave_note() catch cause { fail NoNote { cause } }
  scene.confirm(version, save.record, () => save.remove_note()) catch scenes.NotSynced(failure) {
    warn("{version} of {scene.name} failed a sync, so it may not be on the disk: {failure}")
    fail save.in_doubt()
  }
}
