import system

test "names sort as in a file browser" {
  sorted = ["annex", "Level", "level 0", "Level 2", "Level 2b", "LEVEL 009", "Level 10", "Roof"]
  for i in 1..sorted.size { expect sort_key(sorted[i - 1]) < sort_key(sorted[i]) }
  expect sort_key("9".repeat(40)) < sort_key("1".repeat(41))
}

test are_in_series {
  "Level 2", "level 10" => true
  "L2 east", "L3 east"  => true
  "L2 east", "L3 west"  => false
  "Photos", "Photos"    => false
  "03", "2027"          => false
}

test is_for_filing {
  "_Superseded"  => true
  "2026 archive" => true
  ".Trash-1000"  => true
  "Scaffold"     => false
}

test is_backup_of {
  "plan.bak", "plan.dwg"       => true
  "plan.dwg.bak", "plan.dwg"   => true
  "plan.dwg~", "plan.dwg"      => true
  "plan.v2.bak", "plan.v2.dwg" => true
  "README.bak", "README"       => true
  "plan.bak", "plan.v2.dwg"    => false
  "plan~", "plan.dwg"          => false
  "plan.bak", "plan.bak"       => false
  ".bak", ".hidden"            => false
}

test spare {
  "plan.pdf", 1, false    => "plan (put back).pdf"
  "plan.v2.pdf", 2, false => "plan.v2 (put back 2).pdf"
  ".hidden", 1, false     => ".hidden (put back)"
  "Level 3.5", 1, true    => "Level 3.5 (put back)"
}

test "a spare name fits on the disk" {
  expect spare("{"é".repeat(125)}.pdf", 1, is_folder: false) == "{"é".repeat(120)} (put back).pdf"
  expect spare("a.{"b".repeat(253)}", 10, is_folder: false).size == 255
}

test "a spare name, and a spare of that, are the same name without their marks" {
  (name, is_folder) = (each("plan.v2.pdf", ".hidden", "Level 3 (east)"), each(true, false))
  once = spare(name, each(1, 12), is_folder)
  expect unmarked(once) == name and unmarked(spare(once, 1, is_folder)) == name
}

test "a spare name keeps all of a name that isn't UTF-8" {
  stem = system.decode_file_name(concat([List.filled(100, u8(0xe9)), " rev C"]))
  expect spare("{stem}.pdf", 1, is_folder: false) == "{stem} (put back).pdf"
}

test "a spare name of any bytes fits, and drops no more than it has to" {
  letter = system.decode_file_name(each([u8('a')][..], "é".bytes, "🏗".bytes, [u8(0xe9)][..]))
  width = system.raw_name_bytes(letter).size
  name = "{letter.repeat(each(1..=240) / width + 1)}.{letter}"
  whole = system.raw_name_bytes("{name} (put back)").size
  size = system.raw_name_bytes(spare(name, 1, is_folder: false)).size
  expect if whole <= 255 { size == whole } else { 255 - width < size <= 255 }
}
