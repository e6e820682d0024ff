// Saves whose scene or companions are named through links.
import file_details
import io
import server/scenarios { write_file }
import ./helpers/checks {
  came_from, files_below, holds_work, opened_in, printed, saved_as, saved_in, work_of,
}
import ./helpers/fixtures { write_stranded, write_two_versions }
import ./helpers/studio {
  each_spelling_of_work, homeward, in_studio, on_machine, open_as, save_as, save_desk,
}

test "a companion keeps its path if only the scene is named through a link" with scenarios {
  in_studio(() => {
    on_machine(() => file_details.make_symlink("work", "link"))
    expect homeward("save link/shot.blend work/maps/oak.png") == printed("saved shot as v001")
    expect holds_work("film/shot/v001", "one")
  })
}

test "a save is laid out the same, however its files are named" with scenarios {
  set_time_limit(120s)
  in_studio(() => {
    (scene_folder, work) = (each_spelling_of_work(), each_spelling_of_work())
    companion = each("{work}/maps/oak.png", "{work}/maps", work, "chain/oak.png", "maps-link")
    expect homeward("save {scene_folder}/shot.blend {companion}") == printed("saved shot as v001")
    expect files_below("film/shot/v001") == ["maps/oak.png", "shot.blend"]
  })
}

test "a companion keeps its path through a link that leads out of the scene's folder"
    with scenarios {
  in_studio(() => {
    write_file("library/sky.hdr", "sky")
    on_machine(() => file_details.make_symlink("/here/library", "work/skies"))
    files = "{each_spelling_of_work()}/shot.blend {each_spelling_of_work()}/skies/sky.hdr"
    expect homeward("save {files}") == printed("saved shot as v001")
    expect files_below("film/shot/v001") == ["shot.blend", "skies/sky.hdr"]
  })
}

fn make_link(at: Str, to: Str) {
  on_machine(() => file_details.make_symlink_below(io.Folder.open_to_edit("."), at, to))
}

test "a companion keeps its path if the scene's file is named by a link" with scenarios {
  in_studio(() => {
    on_machine(() => io.make_folders("current"))
    make_link("current/shot.blend", to: "../work/shot.blend")
    expect homeward("save current/shot.blend work/maps/oak.png") == printed("saved shot as v001")
    expect saved_in("film/shot/v001") == work_of("one")
  })
}

test "a link to a working folder's scene saves the whole folder" with scenarios {
  in_studio(() => {
    _ = save_as("ann")
    _ = open_as("ann")
    make_link("shot.blend", to: "desk/shot.blend")
    for (map, version) in [("elm", "v002"), ("ash", "v003")] {
      write_file("desk/maps/oak.png", map)
      expect homeward("save shot.blend --artist ann --if-changed")
        == printed("saved shot as {version}")
      expect saved_in("film/shot/{version}") == opened_in("desk")
      expect came_from("film/shot/{version}") == "v001"
    }
  })
}

// Returns each of several links to desk/shot.blend. The last is in another working folder.
fn each_link_to_desk() -> Text {
  on_machine(() => {
    io.make_folders("current")
    file_details.make_symlink("/here/desk/shot.blend", "shot.blend")
  })

  make_link("desk-link", to: "desk")
  make_link("current/shot.blend", to: "../desk-link/shot.blend")
  make_link("current-link", to: "current")
  expect homeward("open shot old --version v1").exit_code == 0
  scenarios.remove_file("old/shot.blend")
  make_link("old/shot.blend", to: "../current/shot.blend")
  each("shot.blend", "current/shot.blend", "current-link/shot.blend", "old/shot.blend")
}

test "a save through any link is the one that naming the scene's file makes" with scenarios {
  set_time_limit(120s)
  in_studio(() => {
    write_two_versions()
    _ = open_as("ann")
    link = each_link_to_desk()
    companions = each("", "desk", "desk/maps", "desk-link/maps/oak.png", "desk/shot.blend")
    result = homeward("save {link} {companions} --artist ann")
    expect homeward("save desk/shot.blend {companions} --artist ann").exit_code == 0
    expect result == printed("saved shot as v003") and came_from("film/shot/v003") == "v002"
    expect saved_in("film/shot/v003") == saved_in("film/shot/v004")
  })
}

test "the scene takes its link's name, and a companion is placed by the file's folder first"
    with scenarios {
  in_studio(() => {
    folder = each("links", "work/links")
    write_file("{folder}/skies/noon.hdr", "noon")
    make_link(
      "{folder}/hero.blend",
      to: if folder == "links" { "../work/shot.blend" } else { "../shot.blend" },
    )
    expect homeward("save {folder}/hero.blend work/maps {folder}/skies/noon.hdr")
      == printed("saved hero as v001")
    sky = if folder == "links" { "skies/noon.hdr" } else { "links/skies/noon.hdr" }
    expect Set.of(files_below("film/hero/v001")) == Set.of(["hero.blend", "maps/oak.png", sky])
  })
}

test "a working folder still counts if its scene is a link to a file that's in none"
    with scenarios {
  in_studio(() => {
    write_two_versions()
    _ = open_as("ann")
    scenarios.remove_file("desk/shot.blend")
    make_link("desk/shot.blend", to: "../work/shot.blend")
    expect save_desk("ann").exit_code == 1  // It's refused for its link, and not saved in part.
    expect save_desk("ann", "desk/maps") == printed("saved shot as v003")
    expect came_from("film/shot/v003") == "v002"
    expect files_below("film/shot/v003") == ["maps/oak.png", "shot.blend"]
  })
}

test "a link doesn't get a working folder's hidden file saved as the scene" with scenarios {
  in_studio(() => {
    write_two_versions()
    _ = open_as("ann")
    make_link("shot.blend", to: "desk/.homeward-opened.json")
    expect homeward("save shot.blend").stderr.contains("never goes into a save")
  })
}

test "a stranded save whose scene is named by a link keeps its copy for the new save"
    with scenarios {
  in_studio(() => {
    path = write_stranded("usb", 1, "ann", "v000")
    make_link("shot.blend", to: "{path}/shot.blend")
    expect saved_as(homeward("save shot.blend work/maps --artist ann")) == "v002"
    expect holds_work(path, "1")
  })
}
