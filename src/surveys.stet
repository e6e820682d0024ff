// What can be seen of one scene, in the project and the fallbacks. It only reads, and takes no
// lock.
import cli
import uuid { Uuid }
import ./fallbacks { Stranded }
import ./history { OwnSave }
import ./messages { warn }
import ./projects { Listing, Stored }
import ./versions { Version }

pub data Survey {
  scene: Text,
  listing: Listing,
  waiting: List<Stranded>,  // the stranded saves that aren't known to be home, oldest first
  is_complete: Bool,  // false if the project, or a fallback that's there, couldn't all be read
}

// Warns of whatever it can't read, and goes on.
pub fn survey(project: cli.File, spares: [cli.File], scene: Str) -> Survey {
  // A save that comes home meanwhile is seen in one place or the other, if they're read in this
  // order.
  claim before projects.list_versions { fallbacks.discover returned _ }

  known_paths = projects.known_paths(project)
  findings = fallbacks.discover(spares)
  listing = projects.list_versions(project.path(), scene)
  findings.warn_of_gaps()
  for problem in listing.problems { warn(problem) }

  homes = Set.of(listing.stored.filter_map(each => each.record?.id))
  waiting = findings.saves.filter(save => {
    record = save.record
    known_paths.has(record.project) and record.scene == scene and not homes.has(record.id)
  })

  is_complete = findings.problems.is_empty() and listing.problems.is_empty()
  Survey { scene, listing, waiting, is_complete }
}

pub type Found = stored(Stored) | stranded(Stranded)

// It goes by the records. One that was copied by hand still shows that the artist made that save,
// which counts once, as the first version that has it.
pub fn Survey.newest_save(self, artist: Str) -> Found? {
  var found = List<Found>(), saves = List<OwnSave>(), seen = Set<Uuid>()
  for each in @listing.stored {
    record = each.record else continue
    if record.scene != @scene or record.origin.artist != artist or seen.has(record.id) { continue }
    seen.add(record.id)
    found.push(:stored(each))
    saves.push(OwnSave { origin: record.origin, version: each.version })
  }

  for each in @waiting {
    if each.record.origin.artist != artist { continue }
    found.push(:stranded(each))
    saves.push(OwnSave { origin: each.record.origin, version: none })
  }

  found[try history.find_newest(saves, Clock.now().micros())]
}

pub fn Survey.latest_main(self) -> Version? {
  @listing.stored.last_where(each => each.version.is_main())?.version
}
