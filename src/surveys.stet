// What can be seen of one scene, in the project and the fallbacks. It only reads, and takes no
// lock.
import cli
import uuid { Uuid }
import ./catalog
import ./fallbacks { Findings, Stranded }
import ./messages { warn }
import ./ordering { OwnSave }
import ./projects
import ./records { Record }
import ./versions { Version }

pub data Survey {
  scene: Text,
  listing: catalog.Listing,
  findings: Findings,
  waiting: List<Stranded>,  // the stranded saves that aren't known to be home, oldest first
}

pub fn survey(project: cli.File, fallback_folders: [cli.File], scene: Str) -> Survey {
  // A save that comes home meanwhile is seen in one place or the other, if they're read in this
  // order.
  claim before catalog.list_versions { fallbacks.discover returned _ }

  known_paths = projects.known_paths(project)
  findings = fallbacks.discover(fallback_folders)
  listing = catalog.list_versions(project.path(), scene)

  homes = Set.of(listing.stored.filter_map(each => each.found_record()?.id))
  waiting = findings.saves.filter(save => {
    record = save.record
    known_paths.has(record.project) and record.scene == scene and not homes.has(record.id)
  })

  Survey { scene, listing, findings, waiting }
}

// Returns false if the project, or a fallback that's there, couldn't all be read.
pub fn Survey.is_complete(self) -> Bool {
  @findings.problems.is_empty() and @listing.problems.is_empty()
}

pub fn Survey.warn_of_unseen(self) {
  @findings.warn_of_unseen()
  for problem in @listing.problems { warn(problem) }
}

pub type Found = stored(catalog.Stored) | stranded(Stranded)

// It goes by the records. One that was copied by hand still shows that the artist made that save,
// which counts once, as the first version that has it.
fn Survey.saves_by(self, artist: Str, came_from: Version? = none) -> (List<Found>, List<OwnSave>) {
  var found = List<Found>(), saves = List<OwnSave>(), seen = Set<Uuid>()
  for each in @listing.stored {
    record = each.found_record() else continue
    if record.scene != @scene or not is_by(record, artist, came_from) { continue }
    if seen.has(record.id) { continue }
    seen.add(record.id)
    found.push(:stored(each))
    saves.push(OwnSave { origin: record.origin, version: each.version })
  }

  for each in @waiting {
    if not is_by(each.record, artist, came_from) { continue }
    found.push(:stranded(each))
    saves.push(OwnSave { origin: each.record.origin, version: none })
  }

  (found, saves)
}

fn is_by(record: Record, artist: Str, came_from: Version?) -> Bool {
  record.origin.artist == artist and (came_from is none or came_from == record.origin.came_from)
}

pub fn Survey.newest_save(self, artist: Str) -> Found? {
  (found, saves) = @saves_by(artist)
  found[try ordering.find_newest_in_scene(saves, Clock.now().micros())]
}

// Returns the artist's last save from a version, or else that version.
pub fn Survey.last_save_from(self, artist: Str, came_from: Version) -> Found? {
  claim if result is some(:stored(_)) { not @listing.stored.is_empty() }

  (found, saves) = @saves_by(artist, came_from)
  if ordering.find_newest_sibling(saves, Clock.now().micros()) is some(at) { return found[at] }
  :stored(try @find(came_from))
}

// If two folders have the version's number, it prefers the one that's named as we would name it.
pub fn Survey.find(self, version: Version) -> catalog.Stored? {
  @listing.stored.first_where(each => each.name == "{version}")
    else @listing.stored.first_where(each => each.version == version)
}

pub fn Survey.latest_main(self) -> Version? {
  @listing.stored.last_where(each => each.version.is_main())?.version
}
