// A report lists the drags, and gives each a verdict.
import io
import server/scenarios { run_command }
import ./helpers { after_a_drag, whole_report, with_one_drawing }

test "a report lists a dragged folder once" with scenarios {
  after_a_drag(() => {
    lines = run_command("report site monday").stdout.lines().map(line => Text(line))
    expect lines[0] == "1 drag since the inventory."
    expect lines[3] == `  folder "Level 3" -> "Level 2/Level 3" (2 files)`
    expect lines[2].ends_with("  likely accidental")
    expect lines[4] == "  + dropped into the folder listed next to it"
  })
}

test "a slip into today's new floor is likely accidental, but not one into any new folder"
    with scenarios {
  with_one_drawing(() => {
    series = "  + put inside another of its numbered series\n"
    (floor, target, verdict, clues) = each(
      (
        "Level 3",
        "Level 4",
        "accidental",
        "  + dropped into the folder listed next to it\n{series}",
      ),
      (
        "Level 1",
        "Level 4",
        "accidental",
        "  + dropped into another folder of the same list\n{series}",
      ),
      ("Level 3", "Handover", "deliberate", "  - put in a new folder\n"),
    )

    io.make_folders("site/{target}")
    io.rename("site/{floor}", "site/{target}/{floor}")
    expect whole_report().contains("CODE  likely {verdict}\n")
    expect whole_report().ends_with(")\n{clues}\nOther changes: 1 entry new, 0 gone.\n")
  })
}
