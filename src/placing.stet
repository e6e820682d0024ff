// Decides which version a save becomes. It's the next one on the main line, unless one of these
// sends it to the side of the version that it came from:
// - It came from a side version, or from one beyond the latest (`place_by_records`).
// - It would bury a colleague's version, or the artist's own newer one (`place_by_records`).
// - The version that it would go on top of has been edited (`find_edit`).
// - Later work has taken the number of the version that it came from (`has_replacement`).
import io
import ./bundles
import ./catalog { Stored }
import ./ordering { Origin }
import ./records { Digests, Record }
import ./versions { Number, Version }

// How a save gets to the project.
pub type Arrival = direct(now: Moment) | stranded

// The artist is warned of an edit or a replacement, since the list of versions doesn't show those.
pub data Placement { version: Version, warning: LogLine? = none }

// `stored` has all the versions in `folder`, which is the scene's.
pub fn place(folder: io.Folder, stored: [Stored], save: Record, arrival: Arrival) -> Placement {
  claim never uses files except [files.read]

  // The save goes where the records say, or to the side if the latest version couldn't be verified
  // or the one that it came from has been replaced.
  claim if succeeds {
    if has_failed_check() or has_replacement(stored, save, arrival) {
      result.version.side > 0
        and result.version.number == save.origin.came_from.number
        and every each in stored { each.version != result.version }
    } else {
      result.version == place_by_records(stored, save.origin)
    }
  }

  // It only goes on top of a version that it didn't come from once that has matched its record.
  claim if succeeds
      and result.version.side == 0
      and result.version.number - 1 > save.origin.came_from.number {
    every each in stored {
      if each.version.side == 0 and each.version.number == result.version.number - 1 {
        each.found_record() is none or has_matched(folder, each)
      }
    }
  }

  // It only goes straight on top of a version that was opened once that has matched what was
  // opened.
  claim if succeeds and result.version.side == 0 and save.opened_files is some(opened) {
    every each in stored {
      is_below = each.version.side == 0 and each.version.number == result.version.number - 1
      if is_below and each.version == save.origin.came_from { has_files(folder, each, opened) }
    }
  }

  // A stranded --from save never joins the main line if `history` dates that version after it.
  claim if succeeds
      and result.version.side == 0
      and arrival is :stranded
      and save.opened_files is none {
    every each in stored {
      if each.version == save.origin.came_from and each.record() is some(base) {
        base.saved_at <= save.saved_at
      }
    }
  }

  base = save.origin.came_from
  proposed = place_by_records(stored, save.origin)
  if proposed.is_main() {
    latest = Version { number: proposed.number - 1 }
    if find_edit(folder, stored, latest, save) is some(warning) {
      return Placement { version: next_side(stored, base), warning }
    }
  }

  if has_replacement(stored, save, arrival) {
    warning: LogLine =
      "{base} of {save.scene} was saved later than this save, which can't have come from it"
    return Placement { version: next_side(stored, base), warning }
  }

  Placement { version: proposed }
}

pub data NoNumberLeft {}

NoNumberLeft is Shown {
  fn text(self) -> LogLine { "the scene has run out of version numbers" }
}

pub fn is_main_since(stored: Stored, base: Version) -> Bool {
  stored.version.is_main() and stored.version.number > base.number
}

// Returns true if the version is work that the save would bury by becoming the latest version.
fn would_bury(save: Origin, stored: Stored) -> Bool {
  if not is_main_since(stored, save.came_from) { return false }
  theirs = stored.record()?.origin else return true
  theirs.artist != save.artist or theirs.stamp > save.stamp
}

fn latest_side(stored: [Stored], number: Number) -> Number {
  claim every each in stored {
    if each.version.number == number { each.version.side <= result }
  }

  claim result == 0 or any each in stored { each.version.side == result }

  var latest: Number = 0
  for each in stored {
    if each.version.number == number and each.version.side > latest { latest = each.version.side }
  }

  latest
}

fn successor(number: Number) -> Number { number.checked_add(1) else fail NoNumberLeft {} }

spec fn has_main(stored: [Stored], number: Int) -> Bool {
  number == 0 or any each in stored { each.version.side == 0 and each.version.number == number }
}

spec fn continues_main_line(stored: [Stored], save: Origin) -> Bool {
  base = save.came_from
  is_reached = base.number == 0 or any each in stored {
    each.version.side == 0 and each.version.number >= base.number
  }

  base.side == 0 and is_reached and every each in stored {
    if each.version.side == 0 and each.version.number > base.number {
      each.record() is some(other)
        and other.origin.artist == save.artist
        and other.origin.stamp <= save.stamp
    }
  }
}

// Returns the next version if the records show that it buries nothing, and otherwise a side
// version. A save from a version beyond the latest, as after a restore from a backup, goes to the
// side too, since nothing says what that version included.
fn place_by_records(stored: [Stored], save: Origin) -> Version {
  // The name is free, and there always is one until the numbers run out.
  claim if succeeds {
    every each in stored { each.version != result }
  }

  claim if fails {
    any each in stored {
      max(each.version.number, each.version.side) == Int.max_value()
    }
  }

  // It joins the main line exactly when it came from there, and all that has been added since is
  // the same artist's earlier work.
  claim if succeeds { (result.side == 0) == continues_main_line(stored, save) }
  claim if succeeds and result.side == 0 {
    has_main(stored, result.number - 1) and every each in stored {
      if each.version.side == 0 { each.version.number < result.number }
    }
  }

  claim if succeeds and result.side != 0 { result.number == save.came_from.number }

  // A colleague who saved after the artist opened the scene never finds this save on top of theirs.
  claim every each in stored {
    if succeeds and each.version.side == 0 and each.record()?.origin.artist != save.artist {
      each.version.number <= save.came_from.number or result.side > 0
    }
  }

  base = save.came_from
  var latest: Number = 0
  for each in stored {
    if would_bury(save, each) { return next_side(stored, base) }
    if each.version.is_main() and each.version.number > latest { latest = each.version.number }
  }

  if not base.is_main() or base.number > latest { return next_side(stored, base) }
  Version { number: successor(latest) }
}

// Returns the next side version for a save that came from `base`.
fn next_side(stored: [Stored], base: Version) -> Version {
  claim if succeeds {
    result.side > 0
      and result.number == base.number
      and every each in stored { each.version != result }
  }

  Version { number: base.number, side: successor(latest_side(stored, base.number)) }
}

spec fn has_failed_check() -> Bool {
  bundles.verify failed or bundles.verify_files failed or io.Folder.subfolder failed
}

spec fn has_matched(scene: io.Folder, stored: Stored) -> Bool {
  any bundles.verify(bundle, record) returned _ {
    bundles.is_subfolder(bundle, scene, stored.name) and stored.found_record() == record
  }
}

spec fn has_files(scene: io.Folder, stored: Stored, files: Digests) -> Bool {
  any bundles.verify_files(bundle, checked) returned _ {
    bundles.is_subfolder(bundle, scene, stored.name) and checked == files
  }
}

// Reads the version that a save would go on top of, and returns a warning if it has been edited. If
// the save came from it, it's compared with what was opened, where that's known. If not, it's
// compared with its own record.
fn find_edit(folder: io.Folder, stored: [Stored], latest: Version, save: Record) -> LogLine? {
  claim if succeeds { (result is not none) == has_failed_check() }
  claim if succeeds and result is none and latest != save.origin.came_from {
    every each in stored {
      if each.version == latest { each.found_record() is none or has_matched(folder, each) }
    }
  }

  claim if succeeds and result is none and latest == save.origin.came_from {
    every each in stored {
      if each.version == latest and save.opened_files is some(opened) {
        has_files(folder, each, opened)
      }
    }
  }

  is_base = latest == save.origin.came_from
  for each in stored {
    if each.version != latest { continue }
    {
      if is_base and save.opened_files is some(opened) {
        bundles.verify_files(folder.subfolder(each.name), opened)
      } else if not is_base and each.found_record() is some(record) {
        bundles.verify(folder.subfolder(each.name), record)
      }
    } catch e {
      // As with a record, a passing failure to read it says nothing about whose work it is.
      if e is io.Error(cause) and not bundles.counts_as_edit(cause) { fail cause }
      finding: LogLine = if is_base {
        "was edited since it was opened, or can't be read"
      } else {
        "was edited or can't be read, so counts as a colleague's"
      }

      return "{each.name} of {save.scene} {finding}: {e}"
    }
  }

  none
}

// Returns true if the version that a save names as its origin is a later one with that number, as
// after a restore from a backup. One that was made by hand has no time.
fn has_replacement(stored: [Stored], save: Record, arrival: Arrival) -> Bool {
  claim not result or any each in stored {
    each.version == save.origin.came_from
      and each.record() is some(base)
      and base.saved_at > save.saved_at
  }

  // A stranded --from save gets neither of the exceptions below.
  claim if not result and arrival is :stranded and save.opened_files is none {
    every each in stored {
      if each.version == save.origin.came_from and each.record() is some(base) {
        base.saved_at <= save.saved_at
      }
    }
  }

  for each in stored {
    if each.version != save.origin.came_from { continue }
    base = each.record() else continue
    if base.saved_at <= save.saved_at { continue }

    // A working folder knows what it opened. If the record lists just that, this is the very
    // version that the save came from, whatever the two clocks said.
    if base.files == save.opened_files { continue }

    // A version can only have replaced a direct save's in the time that the save has taken. If it's
    // dated in the future, its clock was ahead, and it would send every save to the side until
    // then.
    if arrival is :direct(now) and base.saved_at > now { continue }

    return true
  }

  false
}
