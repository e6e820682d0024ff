// Compares generated runs with a simple model of the studio. The model shares no code with the
// program, so that one slip can't change both.
import io
import server/scenarios { CommandResult, read_file, run_command, write_file }
import ./helpers/checks {
  holds_work, names_here, opened_in, saved_as, work_by_name, work_in_fallbacks, work_of,
}
import ./helpers/studio {
  below_here, in_studio, on_machine, plug_in, save_if_changed, unplug, write_work,
}

type Artist = ann | bob

type Project = film | advert

type Shot = shot | prop

// Both projects have a scene of each name.
data Place { project: Project, scene: Shot }

fn Place.folder(self) -> Text { "{@project.name}/{@scene.name}" }

// The version that a save says it came from.
type Source = opened | side_version | beyond_latest

type Step =
  | open_latest(Artist, Place)
  | save(Artist, Place)
  | save_from(Artist, Place, Source)
  | add_by_hand(Place, copies_record: Bool)
  | save_over(Place, is_latest: Bool)
  | restore(Place)
  | toggle_project(Project)
  | toggle_usb
  | bring_home(Project)
  | open_folder(Artist, Place)
  | save_folder(Artist, Place)
  | save_if_changed(Artist, Place, Age, is_from_folder: Bool)

// How many of the scene's saves have been made since the one whose files the artist now has.
type Age = Int where 0 <= it <= 2

type Steps = List<Step> where it.size <= 30

// A save is known by its turn, which is also the text of its files unless it repeats other work.
data ModelSave {
  turn: Int,
  artist: Artist?,  // none if there's no telling whose work it is
  place: Place,
  opened: Int = 0,
  opened_side: Int = 0,
  is_on_usb: Bool = false,
  edited_in: Int? = none,  // the last turn in which somebody saved over its version
  maker: Artist? = none,   // who made the save, whatever has been copied by hand since
  saw: Int? = none,        // the work that was opened, if a working folder gave the --from
  repeats: Int? = none,    // the earlier work that its files have
  is_clock_ahead: Bool = false,
}

// Orders the saves by the times that `history` shows.
fn ModelSave.time(self) -> (Bool, Int) { (@is_clock_ahead, @turn) }

fn ModelSave.work(self) -> Int { @edited_in else @repeats else @turn }

data ModelFolder { name: Text, opened: Int, opened_side: Int = 0, saw: Int? }

// `main_line[0]` is v001.
data ModelScene { main_line: List<ModelSave> = [], sides: List<ModelSave> = [] }

fn ModelScene.arrive(edit self, made: ModelSave, was_stranded: Bool) {
  is_from_main_line = made.opened_side == 0 and made.opened <= @main_line.size
  is_next = is_from_main_line and @main_line[made.opened..].all(other => {
    other.artist == made.artist and other.turn < made.turn
  })

  buries_edit = made.opened < @main_line.size and @main_line.last()?.edited_in is not none
  buries_change =
    made.opened == @main_line.size and made.saw is some(saw) and @main_line.last()?.work() != saw

  buries_replacement = was_stranded
    and @main_line.get(made.opened - 1) is some(base)
    and base.artist is not none
    and base.time() > made.time()
    and made.saw != (base.repeats else base.turn)

  if is_next and not buries_edit and not buries_change and not buries_replacement {
    @main_line.push(made)
  } else {
    @sides.push(made)
  }
}

fn ModelScene.side_number(self, at: Int) -> Int {
  @sides[..=at].count(other => other.opened == @sides[at].opened)
}

fn version_name(number: Int, side: Int = 0) -> Text {
  if side == 0 { "v{number.zero_pad(3)}" } else { "v{number.zero_pad(3)}-side{side}" }
}

fn ModelScene.folders(self) -> Map<Text, Text> {
  var folders = Map<Text, Text>()
  for at, made in @main_line { folders[version_name(at + 1)] = "{made.work()}" }

  for at, made in @sides {
    folders[version_name(made.opened, @side_number(at))] = "{made.work()}"
  }

  folders
}

// The studio as the spec tells it.
data Model {
  scenes: Map<Text, ModelScene> = Map(),  // by folder
  stranded: List<ModelSave> = [],
  opened: Map<(Text, Text), Int> = Map(),           // by artist and folder
  working: Map<(Text, Text), ModelFolder> = Map(),  // likewise
  has_project: [Bool; 2] = [true, true],
  has_usb: Bool = true,
  is_clock_ahead: Bool = false,
}

fn Model.scene(self, place: Place) -> ModelScene { @scenes.get(place.folder()) else ModelScene {} }

fn Model.can_see(self, made: ModelSave) -> Bool { @has_usb or not made.is_on_usb }

fn Model.return_saves(edit self, is_wanted: fn(ModelSave) -> Bool) {
  found = @stranded.filter(made => @can_see(made) and is_wanted(made))
  for made in found {
    @scenes.get_or_insert(made.place.folder(), ModelScene {}).arrive(made, was_stranded: true)
  }

  @stranded.retain(made => not found.has(made))
}

fn Model.save(edit self, turn: Int, artist: Artist, place: Place, source: Source) {
  scene = @scene(place)
  (opened, opened_side) = match source {
    :side_version if scene.sides.last() is some(side) => {
      (side.opened, scene.side_number(scene.sides.size - 1))
    }
    :beyond_latest => (scene.main_line.size + 1, 0)
    else => (@opened.get((artist.name, place.folder())) else 0, 0)
  }

  write_work("{turn}")
  options = "--artist {artist.name} --name {place.scene.name}"
  from = version_name(opened, opened_side)
  expect homeward_in(
    place.project,
    "save work/shot.blend work/maps {options} --from {from}",
  ).exit_code == 0

  @add(ModelSave { turn, artist, place, opened, opened_side })
}

fn Model.add(edit self, new: ModelSave) {
  made = ModelSave {
    ..new,
    maker: new.artist,
    is_on_usb: @has_usb,
    is_clock_ahead: @is_clock_ahead,
  }

  if not @has_project[Int(made.place.project)] { return @stranded.push(made) }

  @return_saves(other => other.artist == made.artist and other.place == made.place)
  @scenes.get_or_insert(made.place.folder(), ModelScene {}).arrive(made, was_stranded: false)
}

fn Model.open_folder(edit self, turn: Int, artist: Artist, place: Place) {
  name = "desk{turn}"
  result = homeward_in(place.project, "open {place.scene.name} {name} --artist {artist.name}")

  scene = if @has_project[Int(place.project)] { @scene(place) } else { ModelScene {} }
  waiting = @stranded.filter(made => @can_see(made) and made.place == place)
  own = (scene.main_line + scene.sides + waiting).filter(made => made.maker == artist)
  newest = own.max_by(made => made.turn)
  side = scene.sides.find_where(made => made == newest)
  expect result.stderr.contains("side version") == (side is not none)
  if side is some(at) {
    expect result.stderr.contains(version_name(scene.sides[at].opened, scene.side_number(at)))
  }

  if newest is some(made) and waiting.has(made) {
    expect result.stdout.starts_with("opened {place.scene.name} in {name}, from ")
    expect opened_in(name) == work_of("{made.work()}")
    ModelSave { opened, opened_side, saw, .. } = made
    @working[(artist.name, place.folder())] = ModelFolder { name, opened, opened_side, saw }
  } else if scene.main_line.last() is some(latest) {
    opened = scene.main_line.size
    expect result.stdout == "opened {place.scene.name} {version_name(opened)} in {name}\n"
    expect opened_in(name) == work_of("{latest.work()}")
    expect result.stderr.contains("by hand") == (latest.artist is none)
    expect result.stderr.contains("edited")
      == (latest.artist is not none and latest.edited_in is not none)
    @working[(artist.name, place.folder())] = ModelFolder { name, opened, saw: latest.work() }
  } else {
    expect result.exit_code == 1 and not names_here().has(name)
  }
}

fn Model.save_folder(edit self, turn: Int, artist: Artist, place: Place) {
  ModelFolder { name, opened, opened_side, saw } =
    @working.get((artist.name, place.folder())) else return
  write_file("{name}/shot.blend", "scene {turn}")
  write_file("{name}/maps/oak.png", "map {turn}")
  options = "--artist {artist.name} --name {place.scene.name}"
  expect homeward_in(place.project, "save {name}/shot.blend {options}").exit_code == 0
  @add(ModelSave { turn, artist, place, opened, opened_side, saw })
}

// Returns the save that --if-changed compares a new one with, and its name unless it's stranded.
fn Model.last_save(self, new: ModelSave) -> (ModelSave, Text?)? {
  var saves = List<(ModelSave, Text?)>()
  if @has_project[Int(new.place.project)] {
    scene = @scene(new.place)
    for at, made in scene.main_line { saves.push((made, version_name(at + 1))) }
    for at, made in scene.sides {
      saves.push((made, version_name(made.opened, scene.side_number(at))))
    }
  }

  for made in @stranded {
    if @can_see(made) and made.place == new.place { saves.push((made, none)) }
  }

  own = saves.filter(((made, _)) => {
    made.maker == new.artist and made.opened == new.opened and made.opened_side == new.opened_side
  })

  own.max_by(((made, _)) => made.turn)
    else saves.first_where(((_, name)) => name == version_name(new.opened, new.opened_side))
}

fn Model.save_if_changed(
  edit self,
  turn: Int,
  artist: Artist,
  place: Place,
  age: Age,
  is_from_folder: Bool,
) {
  scene = @scene(place)
  earlier = (scene.main_line + scene.sides + @stranded).filter(made => made.place == place)
  repeats = earlier.sorted_by(made => -made.turn).get(age)?.work()

  key = (artist.name, place.folder())
  var made = ModelSave { turn, artist, place, opened: @opened.get(key) else 0, repeats }
  var folder = "work", options = "work/maps --from {version_name(made.opened)}"
  if is_from_folder and @working.get(key) is some(desk) {
    made = ModelSave { ..made, opened: desk.opened, opened_side: desk.opened_side, saw: desk.saw }
    folder = desk.name
    options = ""
  }

  write_file("{folder}/shot.blend", "scene {made.work()}")
  write_file("{folder}/maps/oak.png", "map {made.work()}")
  who = "--artist {artist.name} --name {place.scene.name}"
  result = homeward_in(place.project, "save {folder}/shot.blend {options} {who} --if-changed")
  expect result.exit_code == 0

  if @has_project[Int(place.project)] {
    @return_saves(other => other.artist == artist and other.place == place)
  }

  if @last_save(made) is some((last, name))
      and last.artist is not none
      and last.edited_in is none
      and last.work() == made.work() {
    if name is some(version) {
      expect result.stdout.ends_with("{place.scene.name} is already saved as {version}\n")
    } else {
      expect result.stdout.starts_with("{place.scene.name} is already saved in a fallback: ")
      expect holds_work(saved_as(result), "{made.work()}")
    }
  } else {
    expect not result.stdout.contains("already")
    @add(made)
  }
}

// Somebody makes the next version's folder themselves, perhaps from a copy of the latest.
fn Model.add_by_hand(edit self, turn: Int, place: Place, copies_record: Bool) {
  top = "{@project_folder(place.project)}/{place.scene.name}"
  edit line = @scenes.get_or_insert(place.folder(), ModelScene {}).main_line
  folder = "{top}/{version_name(line.size + 1)}"
  write_file("{folder}/shot.blend", "scene {turn}")
  write_file("{folder}/maps/oak.png", "map {turn}")
  if copies_record and read_file("{top}/{version_name(line.size)}/.homeward.json") is some(record) {
    write_file("{folder}/.homeward.json", record)
    line[line.size - 1].artist = none
  }

  line.push(ModelSave { turn, artist: none, place })
}

// Somebody opens the latest version or the one before it, and saves in place.
fn Model.save_over(edit self, turn: Int, place: Place, is_latest: Bool) {
  top = "{@project_folder(place.project)}/{place.scene.name}"
  edit line = @scenes.get_or_insert(place.folder(), ModelScene {}).main_line
  number = if is_latest { line.size } else { line.size - 1 }
  if number < 1 { return }
  write_file("{top}/{version_name(number)}/shot.blend", "scene {turn}")
  write_file("{top}/{version_name(number)}/maps/oak.png", "map {turn}")
  line[number - 1].edited_in = turn
}

// The scene is restored from a backup that lacks its latest version.
fn Model.restore(edit self, place: Place) {
  top = "{@project_folder(place.project)}/{place.scene.name}"
  edit line = @scenes.get_or_insert(place.folder(), ModelScene {}).main_line

  // The model doesn't track which versions share a record, so those that may are kept.
  if line.last()?.artist is none { return }
  on_machine(() => io.remove_tree(below_here("{top}/{version_name(line.size)}")))
  _ = line.pop()
}

// Colleagues can still reach a project that's away from this machine.
fn Model.project_folder(self, project: Project) -> Text {
  if @has_project[Int(project)] { project.name } else { "{project.name}-away" }
}

fn homeward_in(project: Project, arguments: Str) -> CommandResult {
  run_command("-p {project.name} -f usb -f local {arguments}")
}

fn toggle(folder: Str, edit is_there: Bool) {
  if is_there { unplug(folder) } else { plug_in(folder) }
  is_there = not is_there
}

fn Model.play(edit self, turn: Int, step: Step) {
  match step {
    :open_latest(artist, place) =>
      @opened[(artist.name, place.folder())] = @scene(place).main_line.size
    :toggle_project(project) => toggle(project.name, edit @has_project[Int(project)])
    :toggle_usb => toggle("usb", edit @has_usb)
    :save(artist, place) => @save(turn, artist, place, :opened)
    :save_from(artist, place, source) => @save(turn, artist, place, source)
    :add_by_hand(place, copies_record) => @add_by_hand(turn, place, copies_record)
    :save_over(place, is_latest) => @save_over(turn, place, is_latest)
    :restore(place) => @restore(place)
    :open_folder(artist, place) => @open_folder(turn, artist, place)
    :save_folder(artist, place) => @save_folder(turn, artist, place)
    :save_if_changed(artist, place, age, is_from_folder) =>
      @save_if_changed(turn, artist, place, age, is_from_folder)
    :bring_home(project) => {
      is_there = @has_project[Int(project)]
      is_waiting = @stranded.any(made => @can_see(made) and made.place.project == project)
      expect homeward_in(project, "return").exit_code
        == if is_waiting and not is_there { 1 } else { 0 }
      if is_there { @return_saves(made => made.place.project == project) }
    }
  }
}

fn Model.expect_same_folders(self) {
  for project in Project.all {
    for scene in Shot.all {
      expect work_by_name("{@project_folder(project)}/{scene.name}")
        == @scene(Place { project, scene }).folders()
    }
  }

  for (folder, is_usb) in [(if @has_usb { "usb" } else { "usb-away" }, true), ("local", false)] {
    waiting = @stranded.filter(made => made.is_on_usb == is_usb).map(made => "{made.work()}")
    expect work_by_name(folder).values().sorted() == waiting.sorted()
  }
}

// The clock is a year ahead for the first `early_steps` of them.
fn compare_with_model(steps: [Step], early_steps: Int = 0) {
  in_studio(() => {
    expect homeward_in(:advert, "init") == CommandResult {}
    var model = Model {}

    // Beginning in an outage makes more of the saves stranded.
    for project in Project.all { model.play(-1, :toggle_project(project)) }
    scenarios.move_clock(24h * 365)
    for turn, step in steps {
      if turn == early_steps { scenarios.move_clock(-24h * 365) }
      model.is_clock_ahead = turn < early_steps
      model.play(turn, step)
      model.expect_same_folders()
      scenarios.wait(1s)
    }

    if not model.has_usb { model.play(-1, :toggle_usb) }
    for project in Project.all {
      if not model.has_project[Int(project)] { model.play(-1, :toggle_project(project)) }
      model.play(-1, :bring_home(project))
      model.expect_same_folders()
    }

    expect work_in_fallbacks().is_empty()
  })
}

test "any run of saves, outages and returns matches a simple model" (steps: Steps) with scenarios {
  compare_with_model(steps)
}

fn keep_to(only: Place, steps: [Step]) -> List<Step> {
  steps.map(step => match step {
    :open_latest(artist, _) => Step.open_latest(artist, only)
    :save(artist, _) => :save(artist, only)
    :save_from(artist, _, source) => :save_from(artist, only, source)
    :add_by_hand(_, copies_record) => :add_by_hand(only, copies_record)
    :save_over(_, is_latest) => :save_over(only, is_latest)
    :restore(_) => :restore(only)
    :toggle_project(_) => :toggle_project(only.project)
    :toggle_usb => :toggle_usb
    :bring_home(_) => :bring_home(only.project)
    :open_folder(artist, _) => :open_folder(artist, only)
    :save_folder(artist, _) => :save_folder(artist, only)
    :save_if_changed(artist, _, age, is_from_folder) =>
      :save_if_changed(artist, only, age, is_from_folder)
  })
}

// Steps that are spread over four scenes seldom build a long history in any of them.
test "so does any run that keeps to one scene" (steps: Steps) with scenarios {
  compare_with_model(keep_to(Place { project: :film, scene: :shot }, steps))
}

// Nor do they often edit a version that its artist would have saved on top of.
test "so does any run that begins with an edited version" (steps: Steps) with scenarios {
  shot = Place { project: :film, scene: :shot }
  early: List<Step> = [:toggle_project(:film), :save(:ann, shot), :save_over(shot, is_latest: true)]
  compare_with_model(early + keep_to(shot, steps))
}

// Nor do they often have a working folder to save from.
test "so does any run that begins with two working folders" (steps: Steps) with scenarios {
  shot = Place { project: :film, scene: :shot }
  early: List<Step> = [
    :toggle_project(:film),
    :save(:ann, shot),
    :open_folder(:ann, shot),
    :open_folder(:bob, shot),
  ]

  compare_with_model(early + keep_to(shot, steps))
}

// Nor do they often find that nothing has changed.
test "so does any run in which a timer saves after each step" (steps: Steps) with scenarios {
  set_time_limit(120s)
  shot = Place { project: :film, scene: :shot }
  var timed: List<Step> = [:toggle_project(:film), :save(:bob, shot), :open_folder(:ann, shot)]
  for at, step in keep_to(shot, steps.first_items(15)) {
    timed.push(step)
    timed.push(:save_if_changed(:ann, shot, if at % 3 == 2 { 1 } else { 0 }, is_from_folder: true))
  }

  compare_with_model(timed)
}

// Nor do they often replace the version that stranded saves came from.
test "so does any run that begins with a restore" (steps: Steps) with scenarios {
  shot = Place { project: :film, scene: :shot }
  early: List<Step> = [
    :toggle_project(:film),
    :save(:ann, shot),
    :open_latest(:ann, shot),
    :open_folder(:bob, shot),
    :toggle_project(:film),
    :save(:ann, shot),
    :save_folder(:bob, shot),
    :restore(shot),
    :toggle_usb,
    :toggle_project(:film),
    :save(:bob, shot),
  ]

  compare_with_model(early + keep_to(shot, steps))
}

// The wrong clock leaves a version of the scene, and a stranded save of another one.
test "so does any run that begins after a wrong clock was put right" (steps: Steps) with scenarios {
  shot = Place { project: :film, scene: :shot }
  early: List<Step> = [
    :toggle_project(:film),
    :save(:ann, shot),
    :save(:ann, Place { project: :advert, scene: :prop }),
    :open_latest(:ann, shot),
    :open_latest(:bob, shot),
  ]

  compare_with_model(early + keep_to(shot, steps), early.size)
}
