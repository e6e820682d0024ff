// Decides which version a save becomes.
import ./catalog { Stored }
import ./ordering { Origin }
import ./versions { Number, Version }

pub data NoNumberLeft {}

NoNumberLeft is Shown {
  fn text(self) -> LogLine { "the scene has run out of version numbers" }
}

pub fn is_main_since(stored: Stored, base: Version) -> Bool {
  stored.version.is_main() and stored.version.number > base.number
}

// Returns true if the version is work that the save would bury by becoming the latest version.
fn would_bury(save: Origin, stored: Stored) -> Bool {
  if not is_main_since(stored, save.came_from) { return false }
  theirs = stored.record()?.origin else return true
  theirs.artist != save.artist or theirs.stamp > save.stamp
}

// Returns the number of the latest version on the main line, or 0 if there's none.
fn latest_main(stored: [Stored]) -> Number {
  var latest: Number = 0
  for each in stored {
    if each.version.is_main() and each.version.number > latest { latest = each.version.number }
  }

  latest
}

fn latest_side(stored: [Stored], number: Number) -> Number {
  claim every each in stored {
    if each.version.number == number { each.version.side <= result }
  }

  claim result == 0 or any each in stored { each.version.side == result }

  var latest: Number = 0
  for each in stored {
    if each.version.number == number and each.version.side > latest { latest = each.version.side }
  }

  latest
}

fn successor(number: Number) -> Number { number.checked_add(1) else fail NoNumberLeft {} }

spec fn has_main(stored: [Stored], number: Int) -> Bool {
  number == 0 or any each in stored { each.version.side == 0 and each.version.number == number }
}

spec fn continues_main_line(stored: [Stored], save: Origin) -> Bool {
  base = save.came_from
  is_reached = base.number == 0 or any each in stored {
    each.version.side == 0 and each.version.number >= base.number
  }

  base.side == 0 and is_reached and every each in stored {
    if each.version.side == 0 and each.version.number > base.number {
      each.record() is some(other)
        and other.origin.artist == save.artist
        and other.origin.stamp <= save.stamp
    }
  }
}

// Returns the version that a save becomes: the next one if that buries nothing, and otherwise a
// side version of the one that it came from. A save from a version beyond the latest, as after a
// restore from a backup, goes to the side too, since nothing says what that version included.
pub fn place(stored: [Stored], save: Origin) -> Version {
  // The name is free, and there always is one until the numbers run out.
  claim if succeeds {
    every each in stored { each.version != result }
  }

  claim if fails {
    any each in stored {
      max(each.version.number, each.version.side) == Int.max_value()
    }
  }

  // It joins the main line exactly when it came from there, and all that has been added since is
  // the same artist's earlier work.
  claim if succeeds { (result.side == 0) == continues_main_line(stored, save) }
  claim if succeeds and result.side == 0 {
    has_main(stored, result.number - 1) and every each in stored {
      if each.version.side == 0 { each.version.number < result.number }
    }
  }

  claim if succeeds and result.side != 0 { result.number == save.came_from.number }

  // A colleague who saved after the artist opened the scene never finds this save on top of theirs.
  claim every each in stored {
    if succeeds and each.version.side == 0 and each.record()?.origin.artist != save.artist {
      each.version.number <= save.came_from.number or result.side > 0
    }
  }

  latest = latest_main(stored)
  base = save.came_from
  if base.is_main() and base.number <= latest and not stored.any(each => would_bury(save, each)) {
    return Version { number: successor(latest) }
  }

  next_side(stored, base)
}

// Returns the next side version for a save that came from `base`.
pub fn next_side(stored: [Stored], base: Version) -> Version {
  claim if succeeds {
    result.side > 0
      and result.number == base.number
      and every each in stored { each.version != result }
  }

  Version { number: base.number, side: successor(latest_side(stored, base.number)) }
}
