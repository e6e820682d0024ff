// Decides which version a save becomes, and which of an artist's saves is the newest. It knows
// nothing of folders, so its rules can be proved.
import ./catalog
import ./versions { Number, Version }

// Puts one artist's saves of a scene in order. A later save has a larger stamp.
pub type Stamp = Int where it >= 0

// Who made a save, when, and from which version.
pub data Origin { artist: Text, stamp: Stamp, came_from: Version }

pub data NoNumberLeft {}

NoNumberLeft is Shown {
  fn text(self) -> LogLine { "the scene has run out of version numbers" }
}

pub fn is_main_since(stored: catalog.Stored, base: Version) -> Bool {
  stored.version.is_main() and stored.version.number > base.number
}

// Returns true if the version is work that the save would bury by becoming the latest version.
fn would_bury(save: Origin, stored: catalog.Stored) -> Bool {
  if not is_main_since(stored, save.came_from) { return false }
  theirs = stored.record()?.origin else return true
  theirs.artist != save.artist or theirs.stamp > save.stamp
}

// Returns the number of the latest version on the main line, or 0 if there's none.
fn latest_main(stored: [catalog.Stored]) -> Number {
  var latest: Number = 0
  for each in stored {
    if each.version.is_main() and each.version.number > latest { latest = each.version.number }
  }

  latest
}

fn latest_side(stored: [catalog.Stored], number: Number) -> Number {
  claim every each in stored {
    if each.version.number == number { each.version.side <= result }
  }

  claim result == 0 or any each in stored { each.version.side == result }

  var latest: Number = 0
  for each in stored {
    if each.version.number == number and each.version.side > latest { latest = each.version.side }
  }

  latest
}

fn successor(number: Number) -> Number { number.checked_add(1) else fail NoNumberLeft {} }

spec fn has_main(stored: [catalog.Stored], number: Int) -> Bool {
  number == 0 or any each in stored { each.version.side == 0 and each.version.number == number }
}

spec fn continues_main_line(stored: [catalog.Stored], save: Origin) -> Bool {
  base = save.came_from
  is_reached = base.number == 0 or any each in stored {
    each.version.side == 0 and each.version.number >= base.number
  }

  base.side == 0 and is_reached and every each in stored {
    if each.version.side == 0 and each.version.number > base.number {
      each.record() is some(other)
        and other.origin.artist == save.artist
        and other.origin.stamp <= save.stamp
    }
  }
}

// Returns the version that a save becomes: the next one if that buries nothing, and otherwise a
// side version of the one that it came from. A save from a version beyond the latest, as after a
// restore from a backup, goes to the side too, since nothing says what that version included.
pub fn place(stored: [catalog.Stored], save: Origin) -> Version {
  // The name is free, and there always is one until the numbers run out.
  claim if succeeds {
    every each in stored { each.version != result }
  }

  claim if fails {
    any each in stored {
      max(each.version.number, each.version.side) == Int.max_value()
    }
  }

  // It joins the main line exactly when it came from there, and all that has been added since is
  // the same artist's earlier work.
  claim if succeeds { (result.side == 0) == continues_main_line(stored, save) }
  claim if succeeds and result.side == 0 {
    has_main(stored, result.number - 1) and every each in stored {
      if each.version.side == 0 { each.version.number < result.number }
    }
  }

  claim if succeeds and result.side != 0 { result.number == save.came_from.number }

  // A colleague who saved after the artist opened the scene never finds this save on top of theirs.
  claim every each in stored {
    if succeeds and each.version.side == 0 and each.record()?.origin.artist != save.artist {
      each.version.number <= save.came_from.number or result.side > 0
    }
  }

  latest = latest_main(stored)
  base = save.came_from
  if base.is_main() and base.number <= latest and not stored.any(each => would_bury(save, each)) {
    return Version { number: successor(latest) }
  }

  next_side(stored, base)
}

// Returns the next side version for a save that came from `base`.
pub fn next_side(stored: [catalog.Stored], base: Version) -> Version {
  claim if succeeds {
    result.side > 0
      and result.number == base.number
      and every each in stored { each.version != result }
  }

  Version { number: base.number, side: successor(latest_side(stored, base.number)) }
}

// Returns a stamp for a new save: its time, unless the clock is behind one of the artist's earlier
// saves. Only a forged record has the largest stamp, which nothing can follow.
pub fn stamp_after(earlier: [Origin], artist: Str, time: Stamp) -> Stamp {
  claim result >= time
  claim result == time or any origin in earlier { result == origin.stamp + 1 }
  claim every origin in earlier {
    if origin.artist == artist and origin.stamp < Int.max_value() { origin.stamp < result }
  }

  var stamp = time
  for origin in earlier {
    if origin.artist == artist and stamp <= origin.stamp < Int.max_value() {
      stamp = origin.stamp + 1
    }
  }

  stamp
}

// One of an artist's saves of a scene. It has no version if it's stranded.
pub data OwnSave { origin: Origin, version: Version? }

// A version that's stamped later than `now` had a clock that was ahead. It's older than a save that
// came from it, or from a later one.
fn is_surpassed(save: OwnSave, saves: [OwnSave], now: Int) -> Bool {
  version = save.version else return false
  save.origin.stamp > now
    and version.is_main()
    and saves.any(other => other.origin.came_from.number >= version.number)
}

// Returns the position of the newest save. At a tie, a stranded save is newer, as it is to `place`.
pub fn find_newest(saves: [OwnSave], now: Int) -> Int? {
  claim (result is none) == saves.is_empty()
  claim if result is some(at) {
    0 <= at < saves.size and every other in saves {
      if not is_surpassed(other, saves, now) {
        not is_surpassed(saves[at], saves, now) and other.origin.stamp <= saves[at].origin.stamp
      }
    }
  }

  // Work that's stranded is never passed over for a version that was stamped no later.
  claim if result is some(at) and saves[at].version is not none {
    every other in saves {
      if other.version is none { other.origin.stamp < saves[at].origin.stamp }
    }
  }

  saves.find_max_by(save => {
    (not is_surpassed(save, saves, now), save.origin.stamp, save.version is none)
  })
}

// A save isn't stamped to follow the side versions, or a project that can't be locked. So where one
// of those is stamped later than `now`, its stamp doesn't show that it's the newer.
fn is_overtaken(save: OwnSave, saves: [OwnSave], now: Int) -> Bool {
  version = save.version else return false
  save.origin.stamp > now and saves.any(other => match other.version {
    some(later) => 0 < version.side < later.side
    none => true
  })
}

// Returns the position of the last of some saves that all came from one version.
pub fn find_last(saves: [OwnSave], now: Int) -> Int? {
  claim (result is none) == saves.is_empty()

  // It's the one that was stamped last, unless one is stamped in the future.
  claim if result is some(at) {
    0 <= at < saves.size and every other in saves {
      other.origin.stamp <= saves[at].origin.stamp or other.origin.stamp > now
    }
  }

  // Whatever the clock says, stranded work isn't passed over for a version stamped no later.
  claim if result is some(at) and saves[at].version is not none {
    every other in saves {
      if other.version is none { other.origin.stamp < saves[at].origin.stamp }
    }
  }

  saves.find_max_by(save => {
    side = save.version?.side else 0
    (not is_overtaken(save, saves, now), save.origin.stamp, save.version is none, side)
  })
}
