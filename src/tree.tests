import ./sites { site_of }

test "an entry is found by its name, and knows its path" {
  tree = site_of(["Level 3/plan.pdf", "Level 2/"]).tree()
  level = try tree.child(root, "Level 3")
  expect tree.path(try tree.child(level, "plan.pdf")) == "Level 3/plan.pdf"
  expect tree.path(root) == ""
  expect tree.child(root, each("Level", "Level 4", "plan.pdf")) is none
}

test "a name can't lead elsewhere, or be used twice in a folder" {
  var entries = copy site_of(["a", "b"]).tree().entries
  entries[2].name = each("", ".", "..", "x/y", "x\0", "a")
  expect Tree.of(entries) is none
}

test "a parent has to be an earlier folder" {
  var entries = copy site_of(["a", "b/"]).tree().entries
  entries[2].parent = each(1, 2, 3)
  expect Tree.of(entries) is none
  expect Tree.of([]) is none
}

test "the top has to be a folder" {
  var entries = copy site_of([]).tree().entries
  entries[root].kind = :file
  expect Tree.of(entries) is none
}
