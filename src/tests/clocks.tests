// The order of an artist's saves when the clock is wrong.
import server/scenarios
import ./helpers/checks { lists_in_order, printed, work_at_home }
import ./helpers/fixtures { record_in }
import ./helpers/studio { homeward, in_studio, plug_in, save_as, strand, unplug }

test "a clock that's before 1970 doesn't stop a save" with scenarios {
  in_studio(() => {
    _ = save_as("ann")
    scenarios.move_clock(-24h * 365 * 60)
    expect save_as("ann") == printed("saved shot as v002")
    expect record_in("film/shot/v002").contains(`"1967-`)
  })
}

test "a clock that goes back doesn't send a save to the side" with scenarios {
  in_studio(() => {
    _ = save_as("ann")
    scenarios.move_clock(-24h)
    expect save_as("ann") == printed("saved shot as v002")
  })
}

test "stranded saves keep their order across fallbacks, though the clock goes back" with scenarios {
  in_studio(() => {
    unplug("film")
    unplug("usb")
    first = strand("first")
    plug_in("usb")
    scenarios.move_clock(-1h)
    second = strand("second")
    scenarios.move_clock(-1h)
    third = strand("third")
    expect lists_in_order([first, second, third])
  })
}

test "the clock keeps the order while an earlier save's fallback is unplugged" with scenarios {
  in_studio(() => {
    unplug("film")
    first = strand("first")
    second = strand("second")
    unplug("usb")
    scenarios.wait(1s)
    third = strand("third")
    expect homeward("status").stderr == "homeward: the fallback usb is missing\n"
    plug_in("usb")
    expect lists_in_order([first, second, third])
  })
}

test "a clock that was once ahead doesn't send later sessions' saves to the side" with scenarios {
  in_studio(() => {
    scenarios.move_clock(24h * 365)
    _ = save_as("ann")
    scenarios.move_clock(-24h * 365)
    expect save_as("ann", "--from v1") == printed("saved shot as v002")
    expect save_as("ann", "--from v2") == printed("saved shot as v003")

    unplug("film")
    path = strand("latest", "--from v2")
    plug_in("film")
    expect homeward("return") == printed("shot is home as v004, from {path}")
  })
}

test "another scene's save from a clock that was ahead doesn't bury newer work" with scenarios {
  in_studio(() => {
    unplug("film")
    scenarios.move_clock(24h * 365)
    expect save_as("ann", "--name prop").exit_code == 0
    scenarios.move_clock(-24h * 365)

    _ = strand("older")
    unplug("usb")
    scenarios.wait(1s)
    _ = strand("newer")
    plug_in("usb")
    plug_in("film")
    expect homeward("return").exit_code == 0 and work_at_home() == ["older", "newer"]
  })
}
