// Brings stranded saves home. It keeps no state of its own: a save is home if a version has its
// record. So after a crash at any point, it's enough to run it again.
import cli
import io
import uuid { Uuid }
import ./bundles
import ./fallbacks { Stranded }
import ./messages { say }
import ./projects { Scene }

pub type Report {
  pub notes: List<LogLine> = [],     // what was passed over, and may be just as it should be
  pub problems: List<LogLine> = [],  // why a save is still in a fallback
}

pub fn Report.lines(self) -> List<LogLine> { @notes + @problems }

// Prints a line for each save as it comes home.
pub fn bring_home(project: cli.File, spares: [cli.File], former_paths: [Text]) -> Report {
  known_paths = projects.known_paths(project, former_paths)
  for spare in spares {
    fallbacks.sweep(spare.path()) catch e { bundles.warn_of_leftover(e) }
  }

  findings = fallbacks.discover(spares)
  var report = Report { problems: findings.problems }
  for path in findings.missing { report.notes.push("the fallback {path} is missing") }

  var by_scene = Map<Text, List<Stranded>>()
  for save in findings.saves {
    invariant every name, saves in by_scene {
      every each in saves {
        each.record.scene == name and known_paths.has(each.record.project)
      }
    }

    if known_paths.has(save.record.project) {
      by_scene.get_or_insert(save.record.scene, []).push(save)
    } else {
      report.notes.push("left {save.path()}, which is for the project {save.record.project}")
    }
  }

  for name, saves in by_scene {
    return_scene(project.path(), name, saves, edit report) catch e {
      report.problems.push("can't bring {name} home yet: {e}")
    }
  }

  report
}

// Brings home one artist's saves of a scene, ahead of a new one. If that got there first, they
// could only be side versions. Whatever goes wrong here mustn't stop the new save, and the next
// `bring_home` reports it.
pub fn catch_up(project: cli.File, spares: [cli.File], scene: Str, artist: Str) {
  claim before ensure_home(_, save, _) {
    save.record.scene == scene and save.record.origin.artist == artist
  }

  known_paths = projects.known_paths(project)
  saves = fallbacks.discover(spares).saves.filter(save => {
    record = save.record
    known_paths.has(record.project) and record.scene == scene and record.origin.artist == artist
  })

  if saves.is_empty() { return }

  var unreported = Report {}
  return_scene(project.path(), scene, saves, edit unreported) catch _ {}
}

spec fn is_home(id: Uuid) -> Bool {
  was_there = any projects.read_record returned found { found?.id == id }
  was_there or any bundles.deposit(_, _, added, _) returned _ { added.id == id }
}

// If the project can't take a save, the later ones wait too, to keep their order. But a fallback
// copy that can't be read doesn't hold them up, since it may never mend.
fn return_scene(project: Path, name: Str, saves: [Stranded], edit report: Report) {
  proved require every save in saves { save.record.scene == name }

  // A save is only added if no version has its record: none that was there, and none from this run.
  claim before bundles.deposit(_, _, record, _) {
    projects.lock_scene returned _ and not is_home(record.id)
  }

  var scene = projects.lock_scene(projects.open(project), name)
  for save in saves {
    invariant scene.name == name
    invariant projects.knows_what_was_read(scene)
    invariant every bundles.deposit(_, _, added, _) returned _ { scene.has_save(added.id) }

    opened = save.open() catch e {
      report.problems.push("kept {save.path()}, which can't be verified: {e}")
      continue
    }

    bundle = opened else continue
    version = ensure_home(edit scene, save, bundle)
    finish(scene, version, save) catch e { report.problems.push("kept {save.path()}: {e}") }
  }
}

// Returns the name of the save's version, which it adds unless there's one already.
fn ensure_home(edit scene: Scene, save: Stranded, bundle: io.Folder) -> Text {
  proved require save.record.scene == scene.name
  claim scene.name == old scene.name

  if scene.home_of(save.record) is some(version) { return version }
  "{scene.add(save.record, name => bundle.open(name))}"
}

fn finish(scene: Scene, version: Str, save: Stranded) {
  proved require save.record.scene == scene.name

  scene.confirm(version, save.record)
  say("{save.record.scene} is home as {version}, from {save.path()}")
  save.remove()
}
