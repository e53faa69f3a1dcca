// The tests that run whole commands are in src/scenes, by subject.
import server/scenarios
import ./sites { Site, site_of }

// Runs a scene on a machine that has undrag installed, and these files.
pub fn with_program(files: [(Str, [u8])], scene: fn()) {
  scenarios.run(main, autostart: false, files: files, scene)
}

test "a tree is refused just if it has another top, and has fewer than half of the files" {
  (total, has_birth_times) = (each(0..=5), each(true, false))
  (kept, top) = (each(0..=total), each("same", "new", "new, with the old inode number"))
  var before = Site { ..site_of(["Archive/", "Level 1/", "Level 2/"]), has_birth_times }
  for sheet in 0..total { before.add("Level 1/{sheet}.pdf") }

  // Neither folders nor new files count, and a file that was dragged does.
  var site = copy before
  for sheet in kept..total { site.remove("Level 1/{sheet}.pdf") }
  for sheet in 0..each(0, 9) { site.add("Level 2/new {sheet}.pdf") }
  if each(false, true) { site.move("Level 1", "Archive/Level 1") }
  if each(false, true) {
    for folder in ["Archive", "Level 1"] { site.replace_with_copy(folder, keeps_times: true) }
  }

  if top != "same" { site.create("", is_folder: true) }
  if top.contains("old inode") { site.item("").inode = before.item("").inode }

  is_another_top = top == "new" or (top != "same" and has_birth_times)
  refusal = {
    _ = compare(before.tree(), site.tree())
    ""
  } catch e {
    "{e}"
  }

  expect (refusal == "the inventory seems to be of another tree")
    == (is_another_top and kept < total - kept)
}
