// What the scenes in this folder share. Each runs the real main on a simulated machine, whose disk
// has no birth times. The tree is "site", and its inventory is "monday".
import io
import server/scenarios { run_command }
import /src/main { with_program }
import /src/sites

const drawings: [(Str, [u8])] = [
  ("site/Level 1/plan.pdf", "one"),
  ("site/Level 2/plan.pdf", "two"),
  ("site/Level 3/plan.pdf", "three"),
  ("site/Level 3/Electrical/panel.dwg", "panel"),
]

// The scene begins with three floors, and no inventory yet.
pub fn with_site(scene: fn()) { with_program(drawings, scene) }

// The scene begins after Monday's inventory, with Level 3 dropped in Level 2.
pub fn after_a_drag(scene: fn()) {
  with_site(() => {
    expect run_command("inventory site monday").exit_code == 0
    drag_floor()
    scene()
  })
}

// The scene begins after an inventory of three floors, which have one drawing between them.
pub fn with_one_drawing(scene: fn()) {
  with_program([("site/Level 3/plan.dwg", "A")], () => {
    for floor in 1..=2 { io.make_folders("site/Level {floor}") }
    io.make_folders("site/Level 3/Photos")
    expect run_command("inventory site monday").exit_code == 0
    scene()
  })
}

pub const floor_files: List<Text> = ["Photos/p.jpg=PPPPP", "a.pdf=A", "b.pdf=BB", "c.pdf=CCC"]

pub fn change_nothing() {}

// The scene begins after an inventory of two floors, as `prepare` leaves them. There's an empty
// set-aside folder, and nobody has a lease.
pub fn with_floors(prepare: fn() fails io.Error = change_nothing, scene: fn()) {
  var files: List<Text> = ["/proc/locks=", "site/Level 2/d.pdf=DDDD"]
  files.extend(floor_files.map(file => "site/Level 3/{file}"))
  with_program(files.map(file => path_and_contents(file)), () => {
    io.make_folders("aside")
    prepare()
    expect run_command("inventory site monday").exit_code == 0
    scene()
  })
}

pub fn drag_floor() { io.rename("site/Level 3", "site/Level 2/Level 3") }

// Takes apart a file that's given as "path=contents".
fn path_and_contents(file: Str) -> (Str, [u8]) {
  (path, some(text)) = file.cut('=') else panic("it has no contents")
  (path, text.bytes)
}

pub fn save_in(folder: Path, files: [Text]) {
  top = io.Folder.open_or_create(folder)
  for file in files {
    (path, contents) = path_and_contents(file)
    if path.has('/') { top.make_folders(sites.folder_of(path)) }
    top.save(path, contents)
  }
}

pub fn site_files() -> List<Text> { files_in("site") }

// Returns each file as "path=contents".
pub fn files_in(folder: Path) -> List<Text> {
  io
    .walk(folder, _ => true)
    .filter(entry => entry.stat.kind is :file)
    .map(entry => "{entry.name}={io.read_text(entry.path)}")
}

// Returns the report, with CODE in place of its first code.
pub fn whole_report() -> Text {
  run_command("report site monday").stdout.replace(first_code(), "CODE")
}

pub fn routes() -> List<Text> {
  run_command("report site monday").stdout
    .lines()
    .filter(line => line.contains(" -> "))
    .map(line => Text(line.trim()))
}

pub fn expect_no_drags() {
  expect run_command("report site monday").stdout.starts_with("No drags")
}

// Returns the code of each drag whose section of the report has these words.
pub fn codes(words: Str = " -> ") -> List<Text> {
  listed = run_command("report site monday").stdout
  listed.split_text("\n\n")
    .list()
    .filter(section => section.contains(words))
    .map(section => Text(section.cut(' ').0))
}

pub fn first_code() -> Text {
  run_command("report site monday").stdout.lines()[2].cut(' ').0
}

pub fn undo_command(approved: [Text]) -> Text { "undo site monday {approved.join(" ")}" }

// Returns the command that approves the report's first drag.
pub fn undo_first() -> Text { undo_command([first_code()]) }
