// What a scene and an artist are called.
import exec { Exec, Script }
import server/scenarios { run_command, write_file }
import ./helpers/checks { printed, stranded_path }
import ./helpers/studio { homeward, in_studio, plug_in, save_as, unplug }

test "a scene is named after its file, less the last extension" with scenarios {
  in_studio(() => {
    write_file("work/shot.010.blend", "scene")
    expect homeward("save work/shot.010.blend") == printed("saved shot.010 as v001")
  })
}

test "a wrong version or scene name is refused" with scenarios {
  in_studio(() => {
    expect save_as("ann", each("--from latest", "--name ../x", "--name .x", "--name ''")).exit_code
      == 2
  })
}

test "the artist is user@host by default" with scenarios {
  in_studio(() => {
    expect run_command("USER=ann -p film save work/shot.blend") == printed("saved shot as v001")
    expect run_command("USER=ann -p film save work/shot.blend") == printed("saved shot as v002")
    expect run_command("USER=bob -p film save work/shot.blend")
      == printed("saved shot as v000-side1")
  })
}

test "a timer with no $USER is the same artist as I am" with scenarios {
  in_studio(() => {
    by_hand = "USER=root -p film -f usb"
    expect run_command("{by_hand} save work/shot.blend work/maps").exit_code == 0
    expect run_command("{by_hand} open shot desk").exit_code == 0
    write_file("desk/shot.blend", "two")
    expect homeward("save desk/shot.blend --if-changed") == printed("saved shot as v002")
    expect run_command("{by_hand} save desk/shot.blend") == printed("saved shot as v003")

    unplug("film")
    path = stranded_path(homeward("save desk/shot.blend"))
    plug_in("film")
    expect run_command("{by_hand} open shot later") == printed("opened shot in later, from {path}")
  })
}

// Where the account's name is to be found, and what may go wrong in looking.
type Account = local | in_directory | no_list | nameless | no_lookup | hung_lookup

test "with no $USER, the artist is the account's name, and a number only if it has none"
    with scenarios {
  in_studio(() => {
    account = each(Account.all)
    others = "#old:x:0:0::/:\n+::0:0:::\nbob:x:10:0:Bj\u{f6}rn:/:\n\ndamaged\ncy:0:1:0::/:\n"
    own = if account is :local { "ann:x:0:5::/:\nalias:x:0:5::/:" } else { "" }
    write_file("/etc/passwd", concat([others, [0xff, '\n'], own]))
    if account is :no_list { scenarios.remove_file("/etc/passwd") }
    Exec.register("/usr/bin/id", match account {
      :in_directory | :no_list => Script { steps: [:stdout("ann\n")] }
      :nameless => Script { steps: [:stdout("0\n")], code: 1 }
      :hung_lookup => Script { steps: [:sleep(1h)] }
      :local | :no_lookup => Script { runnable: false }
    })

    (user, option, given) = each(("", "", none), ("USER=cy", "", "cy@"), ("", "--artist di", "di "))
    result = run_command("LOGNAME=bob {user} -p film save work/shot.blend {option}")
    expect result.stdout == "saved shot as v001\n"
    is_unknown = account is :no_lookup | :hung_lookup
    expect (result.stderr != "") == (is_unknown and given is none)
    name = given else if is_unknown or account is :nameless { "0@" } else { "ann@" }
    expect homeward("history shot").stdout.contains(" by {name}")
  })
}
