// Finds out whether a save would only repeat the artist's last one.
import io
import ./bundles
import ./catalog
import ./changes
import ./fallbacks
import ./messages { warn }
import ./records { Record }
import ./scenes
import ./snapshots { Request, Snapshot }
import ./sources
import ./surveys { Found, Survey }

// Returns the artist's last save if that holds just the files of the new one. If there's any doubt
// it says why, and returns none.
pub fn find_same(edit new: Snapshot) -> Found? {
  // It opens, locks and syncs, and changes no file.
  claim never uses files except [
    files.read,
    io.Folder.open_to_edit,
    io.Folder.sync,
    io.File.lock,
    io.sync_parent,
  ]

  claim identical(new.request, old new.request)

  // The answer is the last save, and that has been confirmed with just the new one's files.
  claim if result is some(same) {
    any surveys.Survey.last_save_from(_, artist, came_from) returned found {
      artist == new.record.origin.artist
        and came_from == new.record.origin.came_from
        and identical(found, some(same))
    }
  }

  claim if result is not none { last sources.Sources.are_unchanged returned true }
  claim if result is some(same) {
    any confirm(_, _, confirmed, record) returned _ {
      identical(confirmed, same) and record.files == new.record.files
    }
  }

  // It read all of each fallback that's there, and only names a version if it read them all.
  claim if result is not none {
    any fallbacks.discover returned findings { findings.problems.is_empty() }
  }

  claim if result is some(:stored(_)) {
    any catalog.list_versions returned listing { listing.problems.is_empty() }
  }

  {
    survey = survey_between_saves(new.request)
    if may_hide_later_save(survey) {
      return cannot_tell(survey.findings.problems + survey.listing.problems)
    }

    changes.refresh(edit new)
    last = survey.last_save_from(new.record.origin.artist, new.record.origin.came_from) else {
      is_first_save = survey.is_complete()
      return if is_first_save { none } else { cannot_tell(survey.listing.problems) }
    }

    record = match last {
      :stored(version) => version.record()
        else return cannot_tell(["{version.name} was made by hand, or its record can't be read"])
      :stranded(save) => save.record
    }

    if record.files != new.record.files { return none }
    confirm(new.request.project.path(), survey, last, record)
    survey.findings.warn_of_unseen()
    last
  } catch e {
    cannot_tell(["{e}"])
  }
}

fn cannot_tell(reasons: [LogLine]) -> Found? {
  proved require not reasons.is_empty()

  for reason in reasons { warn("can't tell whether anything has changed: {reason}") }
  none
}

// A save that's under way may already have named a version of these same files, and may yet take it
// back. So `_lock` keeps saves out until the versions have been listed. It isn't kept for the slow
// reading, where it would hold up colleagues.
fn survey_between_saves(request: Request) -> Survey {
  Request { project, fallback_folders, scene, .. } = request
  _lock = scenes.hold_off_saves(project.path(), scene)
  surveys.survey(project, fallback_folders, scene)
}

// What's there and can't be read may be a later save. A folder that's away is passed over, since a
// timer has to be of use in an outage too, and with a stick unplugged.
fn may_hide_later_save(survey: Survey) -> Bool {
  not survey.findings.problems.is_empty() or survey.listing.is_partial()
}

spec fn has_read_back(name: Str, record: Record) -> Bool {
  any io.Folder.subfolder(_, path) returned bundle {
    path == name and any bundles.verify(folder, checked) returned _ {
      identical(folder, bundle) and checked == record
    }
  }
}

// Fails unless the save has its record's bytes, and would survive a power cut.
fn confirm(project: Path, survey: Survey, last: Found, record: Record) {
  // The save that will be named has been read back, and no sync has failed.
  claim if succeeds {
    match last {
      :stored(version) => has_read_back(version.name, record)
      :stranded(save) => has_read_back(save.name, record)
    }
  }

  claim if succeeds {
    is_synced = any verify_and_sync(_, _, synced) returned _ { synced == record }
    is_name_synced = any verify_and_sync_name(_, _, synced) returned _ { synced == record }
    bundles.has_no_failed_sync() and (is_synced or is_name_synced)
  }

  // A version's files are only synced if no fallback is missing, and none has a copy of the save.
  claim never uses bundles.sync except [verify_and_sync]
  claim before verify_and_sync(store, name, _) {
    is_copy = any save in survey.findings.saves {
      identical(save.fallback, store) and save.name == name
    }

    has_no_copy = survey.findings.missing.is_empty()
      and every save in survey.findings.saves { save.record.id != record.id }

    last is :stranded(_) or is_copy or has_no_copy
  }

  // They're only left unsynced if one is missing.
  claim before verify_and_sync_name { not survey.findings.missing.is_empty() }

  copies = survey.findings.saves.filter(save => save.record.id == record.id)
  for save in copies { save.fail_if_in_doubt() }

  scene: Path = "{project}/{record.scene}"
  match last {
    :stranded(save) => {
      // Such a copy stays once it's home, where later saves may have followed it.
      if not survey.is_complete() { save.fail_if_has_stray_file() }
      verify_and_sync(save.fallback, save.name, record)
    }
    // The version may have been copied home by hand, and is then only to be synced under a note in
    // its fallback copy. Until that's done, it's the copy that keeps the work safe.
    :stored(version) if copies.first() is some(save) => {
      bundles.verify(io.Folder.open_to_read(scene).subfolder(version.name), record)
      verify_and_sync(save.fallback, save.name, record)
    }
    // Such a copy may be on a stick that's unplugged.
    :stored(version) if not survey.findings.missing.is_empty() =>
      verify_and_sync_name(scene, version.name, record)
    :stored(version) => verify_and_sync(scene, version.name, record)
  }
}

// Its files need a sync if the save was moved here by hand.
fn verify_and_sync(store: Path, name: Str, record: Record) {
  claim if succeeds { has_read_back(name, record) }
  claim if succeeds {
    any io.Folder.open_to_edit(path) returned folder {
      has_synced_files = any bundles.sync(bundle, synced) returned _ {
        bundles.is_subfolder(bundle, folder, name) and synced == record
      }

      identical(path, store) and bundles.has_synced(folder, "") and has_synced_files
    }
  }

  (folder, bundle) = read_back(store, name, record)
  warn_if_fails(bundle, () => {
    bundles.sync(bundle, record)
    sync_names(store, folder)
  })
}

// The run that made the save may have been killed before it synced the name.
fn verify_and_sync_name(store: Path, name: Str, record: Record) {
  claim if succeeds { has_read_back(name, record) }
  claim if succeeds {
    any io.Folder.open_to_edit(path) returned folder {
      identical(path, store) and bundles.has_synced(folder, "")
    }
  }

  (folder, bundle) = read_back(store, name, record)
  warn_if_fails(bundle, () => sync_names(store, folder))
}

// Returns the folder that the save is in, and the save's own.
fn read_back(store: Path, name: Str, record: Record) -> (io.Folder, io.Folder) {
  folder = io.Folder.open_to_edit(store)
  bundle = folder.subfolder(name)
  bundles.verify(bundle, record)
  (folder, bundle)
}

// Syncs the names in a folder, and its own.
fn sync_names(path: Path, folder: io.Folder) {
  folder.sync()
  io.sync_parent(path)
}

// The system only tells of a failed sync once.
fn warn_if_fails(bundle: io.Folder, sync: fn() fails io.Error) {
  sync() catch e {
    warn("{bundle.name} failed a sync, so it may not be on the disk: {e}")
    fail e
  }
}
