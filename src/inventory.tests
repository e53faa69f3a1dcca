import ./sites { site_of }

test "an inventory reads back as it was saved" {
  tree = site_of(["Level 3/plan.pdf", "Level 2/", "two\nlines"]).tree()
  expect (try decode(encode(tree))).entries == tree.entries
}

test "an inventory that's cut short or changed anywhere is refused" {
  saved = encode(site_of(["Level 3/plan.pdf"]).tree())
  for at in 0..saved.size {
    expect decode(saved[..at]) is none
    var changed = copy saved
    changed[at] ^= 1
    expect decode(changed) is none
  }
}
