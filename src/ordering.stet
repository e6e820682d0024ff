// Puts an artist's saves in order, though a clock may have been wrong.
import ./versions { Version }

// Puts one artist's saves of a scene in order. A later save has a larger stamp.
pub type Stamp = Int where it >= 0

// Who made a save, when, and from which version.
pub data Origin { artist: Text, stamp: Stamp, came_from: Version }

// Returns a stamp for a new save: its time, unless the clock is behind one of the artist's earlier
// saves. Only a forged record has the largest stamp, which nothing can follow.
pub fn stamp_after(earlier: [Origin], artist: Str, time: Stamp) -> Stamp {
  claim result >= time
  claim result == time or any origin in earlier { result == origin.stamp + 1 }
  claim every origin in earlier {
    if origin.artist == artist and origin.stamp < Int.max_value() { origin.stamp < result }
  }

  var stamp = time
  for origin in earlier {
    if origin.artist == artist and stamp <= origin.stamp < Int.max_value() {
      stamp = origin.stamp + 1
    }
  }

  stamp
}

// One of an artist's saves of a scene. It has no version if it's stranded.
pub data OwnSave { origin: Origin, version: Version? }

// A version that's stamped later than `now` had a clock that was ahead. Returns true if this is
// such a version, and another save came from it or from a later one, and so is newer.
fn is_misdated_ancestor(save: OwnSave, saves: [OwnSave], now: Int) -> Bool {
  version = save.version else return false
  save.origin.stamp > now
    and version.is_main()
    and saves.any(other => other.origin.came_from.number >= version.number)
}

// Returns the position of the newest of an artist's saves, whichever versions they came from. It's
// the one that `open` asks for. At a tie, a stranded save is newer, as it is when it comes home.
pub fn find_newest_in_scene(saves: [OwnSave], now: Int) -> Int? {
  claim (result is none) == saves.is_empty()
  claim if result is some(at) {
    0 <= at < saves.size and every other in saves {
      if not is_misdated_ancestor(other, saves, now) {
        not is_misdated_ancestor(saves[at], saves, now)
          and other.origin.stamp <= saves[at].origin.stamp
      }
    }
  }

  // Work that's stranded is never passed over for a version that was stamped no later.
  claim if result is some(at) and saves[at].version is not none {
    every other in saves {
      if other.version is none { other.origin.stamp < saves[at].origin.stamp }
    }
  }

  saves.find_max_by(save => {
    (not is_misdated_ancestor(save, saves, now), save.origin.stamp, save.version is none)
  })
}

// Returns true if this version is stamped later than `now`, and a sibling is stranded or has a
// later side number. Such a sibling may be the newer, since a save isn't stamped to follow the side
// versions, or a project that can't be locked.
fn is_misdated_sibling(save: OwnSave, saves: [OwnSave], now: Int) -> Bool {
  version = save.version else return false
  save.origin.stamp > now and saves.any(other => match other.version {
    some(later) => 0 < version.side < later.side
    none => true
  })
}

// Returns the position of the newest of some siblings, which are saves that all came from one
// version. It's the one that --if-changed compares. None came from another, so where the stamps
// can't be trusted, it goes by the order in which they reach the project.
pub fn find_newest_sibling(saves: [OwnSave], now: Int) -> Int? {
  claim (result is none) == saves.is_empty()

  // It's the one that was stamped last, unless one is stamped in the future.
  claim if result is some(at) {
    0 <= at < saves.size and every other in saves {
      other.origin.stamp <= saves[at].origin.stamp or other.origin.stamp > now
    }
  }

  // Whatever the clock says, stranded work isn't passed over for a version stamped no later.
  claim if result is some(at) and saves[at].version is not none {
    every other in saves {
      if other.version is none { other.origin.stamp < saves[at].origin.stamp }
    }
  }

  saves.find_max_by(save => {
    side = save.version?.side else 0
    (not is_misdated_sibling(save, saves, now), save.origin.stamp, save.version is none, side)
  })
}
