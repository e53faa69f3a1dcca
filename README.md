# undrag

On a tablet, a slip of the thumb can drop a whole floor's drawings inside another folder. undrag
compares a shared tree on Linux with an earlier inventory, and lists the folders and files that have
been dragged astray. It then puts back the ones that you approve, along with the work that was done
in them since. It never overwrites or deletes a file.

## Everyday use

Build the program with `stet release -o out/undrag`, and put out/ on your PATH. It works best when
it's run as root on the file server. It has three commands:

    undrag inventory TREE INVENTORY
    undrag report TREE INVENTORY [--all]
    undrag undo TREE INVENTORY CODE... [--dry-run] [--set-aside FOLDER]

1. Take an **inventory** each night, when nobody is at work. It records where everything is in a new
   file, so put the date in that file's name.
2. When something goes missing, take a **report**. It lists the drags since the inventory, with the
   most suspicious first, and gives each a code. A long list of files stops after five, unless you
   add `--all`.
3. Give the codes of the accidents to an **undo**, which reverses just those drags. With `--dry-run`,
   it prints its steps and changes nothing.

If an undo is cut short, run it again, with codes from a new report if it asks for them.
Then take a last report, since the first run may have changed what a copy is recognized by.

### An example

Run these commands in an empty folder. Level 3 is dropped into its neighbor, where one foreman works
on in it, while another makes it again. Tender is archived on purpose.

    mkdir -p site/Archive "site/Level 2" "site/Level 3" site/Tender
    echo original > "site/Level 3/plan.pdf"
    undrag inventory site monday.inventory

    mv site/Tender site/Archive
    mv "site/Level 3" "site/Level 2"
    echo added > "site/Level 2/Level 3/snags.txt"
    mkdir "site/Level 3"
    echo redrawn > "site/Level 3/plan.pdf"
    undrag report site monday.inventory

The report begins each drag with its code. Your codes will differ from these.

    2 drags since the inventory.

    42b03421-84ea0c  likely accidental
      folder "Level 3" -> "Level 2/Level 3" (2 files)
      + dropped into the folder listed next to it
      + someone has since recreated it
      + put inside another of its numbered series

    9e5d19cb-317d91  likely deliberate
      folder "Tender" -> "Archive/Tender" (0 files)
      + dropped into another folder of the same list
      - put in a folder for old things

    Other changes: 3 entries new, 0 gone.

Now approve the first drag. You would usually copy its code by hand, but here awk picks it out.

    code=$(undrag report site monday.inventory | awk '/likely accidental/ { print $1 }')
    undrag undo site monday.inventory "$code"

The undo merges the floor into the recreated one. Both plans are kept, and Tender stays in the
archive.

    moved "Level 2/Level 3/snags.txt" -> "Level 3/snags.txt"
    moved "Level 2/Level 3/plan.pdf" -> "Level 3/plan (put back).pdf"
    removed the emptied folder "Level 2/Level 3"

### Setting duplicates aside

When a returning entry finds its name taken, that's a *clash*. The entry that has the name, its
*rival*, keeps it, and the returning one gets a *spare name*, such as "plan (put back).pdf".

If the missing floor was restored from a backup, most of what goes back is there already. With
`--set-aside FOLDER`, a file that has the same bytes as its rival is moved into FOLDER instead. The
undo then ends with a summary of the clashes that it has left for you.

    set aside "Level 2/Level 3/a.pdf" as "Level 3/a.pdf"
    moved "Level 2/Level 3/b.pdf" -> "Level 3/b (put back).pdf"
    removed the emptied folder "Level 2/Level 3"
    1 duplicate, 1 clash to settle.
      "Level 3/b (put back).pdf" (edited) beside "Level 3/b.pdf"

The word says whether the returning entry is a `folder`, is `new` since the inventory, or is
`unchanged` or `edited`, going by its size and modification time. FOLDER has to exist, on the tree's
file system and mount, and can't be the tree, inside it or above it. Nothing in it is replaced.

A file stays in the tree if it or its rival is in a drag of its own that you didn't approve. So does
one that's open for writing, or a pair that you may not read, with a warning. A duplicate also stays
if its spare name is the name that another entry returns to.

### Drawings that are open

An editor's next save can fail if its file is moved. So a drag's section of the report ends with
those of its files that someone has open for writing. An undo moves them all the same. Not every
file can be checked (see "Limits"), so someone may be at work even if there's no such line.

      ! open for writing: "Level 2/Level 3/plan.pdf"

### Folders that are made again

If the folder that an entry left has been deleted, an undo makes it again, with its old owner, group
and mode where it may set them. Until it has those rights, the folder is called .undrag-unfinished.
Each such folder gets this warning on standard error, even in a dry run:

    undrag: "Tender": check who may open it, since its ACL may differ from before

### Refusals and exit codes

A report or an undo refuses what seems to be another tree, such as another site's folder or an empty
mount point. A restored backup works, and so does the inventoried folder, however much it has lost.

The exit code is 0 for success, 1 for a failure, 2 for a wrong command line, and 3 if an inventory
or a report had to leave out a folder that you may not read. A closed pipe, as with `| head`, can
stop a command with 141, even partway through an undo. An inventory or an undo whose output can't be
written otherwise ends with 101.

## How it works

An entry is known by its inode number and birth time, which a rename keeps. A symbolic link has no
birth time here, so its inode number only counts along with its old size and modification time.

An entry that was moved by copying and deleting is recognized by names and sizes, and the report
says so. A copy is only taken for a folder if it holds more of that folder's files than the folder in
the old place does, with a file of another size counting half. If the parent isn't the very one
inventoried, as in a restored tree, the old place also wins just by having all of their paths.

Some editors save by renaming plan.dwg to plan.bak, plan.dwg.bak or plan.dwg~, and writing a new
plan.dwg. The new file is then the one that goes back, and the backup stays where it is.

An undo is rehearsed in memory, and then made by renames that refuse to replace anything. No link is
followed. Only --set-aside reads what's in a file: each pair of equal size before the first step, and
a duplicate and its rival again just before the move. NOTES.md has the finer rules.

A report on a million files took about 3 seconds and 450 MB, with the tree in the system's cache.
With all of them in a drag, and so checked for writers, it took 9 seconds.

## What's proved, and what's only tested

The proofs cover the middle of the job. They start from the program's view of which of today's files
and folders is which in the inventory, and which folder recreates which. Reading the tree and forming
that view are only tested, and a wrong view can hide a drag or make one up. The proofs end at a
report's text, and at an undo's plan, which is its list of steps. The paths in a step, the name that
it gives an entry, and what it does on the disk are only tested too.

### Proved, or checked by the compiler, about your files
- The program has no call that overwrites or deletes a file. It can only save a new file (the
  inventory), rename to a free name, make a folder, set an owner or a mode, and remove an empty
  folder. This trusts Linux to refuse a taken name.
- An owner, a group or a mode is only set on an open folder that was found to belong to the user who
  runs the undo, and to be closed to everyone else. That it's also new and empty is only tested.
- A report and a dry run change nothing.
- A tree that's judged to be another one gets no list of drags, and an undo changes nothing in it.
  Judging that is only tested.

### Proved about a report
- An entry that's still in its own folder is never counted as a move, wherever that folder went. One
  that's recognized elsewhere always is, if its folder still exists and it isn't in a recreation of
  that folder.
- Each move is in exactly one drag, and the report has one section for each drag, in order of score.
  Which files share a drag, and what a section says, are only tested. The scores are a rule of thumb.
- Finding that a file is open only adds to the end of a section, and changes no code, verdict or
  order. Each file that's named there is a regular one that the drag held when the tree was scanned.
  Finding which are open, leaving none out, their order and how a path is written are only tested.
- The check for writers leaves a file shut if it has seen that the file has a write lease. Seeing
  the leases, and not waiting for one that it missed, are only tested. The scan before that check
  may still open a leased file and wait for it, as "Limits" says.

### Proved about an undo
- It plans only for drags whose codes you gave. An entry that it counts as already back, or a newer
  one that's taken for it, exists and hasn't left a folder that still does. That this is the entry
  that your code was for is only tested, as are accepting a good code and refusing a lapsed one.
- It moves, renames or removes only what you approved, and what's inside that. So what's in a
  recreated folder stays put, unless you approved it or a folder around it.
- After each step, an entry that you didn't approve is still in its folder, or has only passed
  between a folder and its recreation. So its move isn't undone. Of an entry in a wholly new folder,
  this only says that it's still in a new folder.
- Each approved entry, or the folder that it's merged into, ends in the folder that it left or a
  recreation of that. It isn't proved that there will be a plan: an undo could refuse, or never
  finish planning.
- It takes its plan's steps in order, each once, and stops at the first that fails. If it succeeds,
  and isn't a dry run, it has taken them all.
- If it succeeds, even as a dry run, it has warned of each folder that its plan makes. The warning's
  words, and that it reaches standard error, are only tested.

### Proved about --set-aside
- All that it changes in a plan is to set aside returning files that were found to be duplicates.
  None of those is another clash's rival, and neither it nor its rival is in a drag of its own that
  you didn't approve. They may still be inside a dragged folder that you didn't approve.
- Each clash in the plan is set aside, or has a line in the summary that a successful run prints.
  That the plan lists every clash with the right rival, and what a line says, are only tested.
- Two files compare as the same just if they have the same bytes, unless they change meanwhile. A
  duplicate is never moved until it and its rival have compared as the same a second time.

### Checked on every undo
- The plan never uses a name that's taken, puts a folder inside itself, merges one with itself or
  removes one that isn't empty. That last check is what keeps a merge from leaving work behind.
- Just before each move, the entry and both folders have the inode numbers that were planned for.
- A duplicate and its rival still have the sizes and times that they had when they were compared.

### Only tested
These rules are tested on generated histories of drags, by renaming or by copying, mixed with other
work:
- The moves and drags are those that the history made. Where an entry has a new inode, the program's
  guess has to be one that the history supports. A copy has to win over its old place, and a whole
  one that does, and has no rival, has to be found.
- Replacing symbolic links where they stand changes no move, whichever inode numbers they get.
- Undoing every drag brings back the latest revision of a file that was saved beside its backup, and
  keeps both.
- A refusal names an obstacle that's really there, and that the other approved drags don't take
  away. Where a merge could either bring a name into the way or clear it, both answers pass.
- An approved entry returns to the very folder that it left, if that survives. The rest stay in
  their folders unless those are merged away, and only give up a name that something else has.
- A code stands for the same entry with any day's inventory, or is refused.
- An undo of one entry that's cut short is finished by the same code, though a spare name may stay.
  That leaves out a first run that changed which other folders are taken for copies.

Without birth times, the generated histories only have drags by renaming, and only links reuse inode
numbers. The rest is tested there on examples. An undo is also tested against kills, power cuts, disk
errors, a second undo, files and folders that are made meanwhile, and a folder that's swapped for
its unfinished one before each file operation. That a report or an undo leaves the leases of files
that stayed alone is tested on a real disk, with generated drags by renaming.

Setting aside is tested on generated histories, in memory and on a real disk, to leave the tree that
a plain undo does, less the duplicates. It's also tested against kills, power cuts, disk errors, and
an edit of either file before each file operation. Undoing drags one at a time, in any order, is
tested to leave each folder with its files.

Nothing has been tried on a real disk as any user but root, or on Samba, NFS, btrfs or exFAT.

## Limits

### Inventories and trees
- A folder that's dragged during a scan can be left out or recorded twice, with no warning. An
  inventory that this happens to misses that folder's later drags.
- A report doesn't say that its inventory left out a folder, and misses drags out of that one.
- A scan enters other disks and snapshots inside the tree. Their inode numbers can repeat the
  tree's, which may hide a drag or get the inventory refused.
- A file's path is enough for it to count as recognized, so another site that was made from the same
  template of files isn't refused.
- A chain of some 70 nested folders can make every inventory fail as busy, if files come and go near
  its top.

### Drags that are missed, split or made up
- Once a floor that was dragged by copying has been restored, the report says "No drags", and work
  in the stray copy only counts as new.
- A complete issued copy can win over an edited floor, and be reported as its drag. That happens if
  the floor has been merged or restored under its very parent, and one of its drawings is edited.
- Of two copies of a floor, the one that nobody worked in is taken for the drag.
- A drag by copying is reported as drags of files if it leaves the emptied folders behind, or if half
  of its files were moved elsewhere. Undoing those leaves the added work astray.
- In a restored tree, a folder that's only renamed is reported as drags of what it holds.
- A floor that was empty in the inventory, and has been merged, isn't found when it slips again.
- A drawing that's dragged alone is missed if it has gained a hard link, was saved beside a backup
  before the drag, or has lost its backup to a second save. So are two hard links that are dragged
  together and edited.
- A backup that an undo left behind may be reported again, if its drawing is later renamed, moved or
  deleted.
- Files of one name that the report may not read can seem to be dragged, if an editor replaces them.
- A new symbolic link that gets another's inode number, size and modification time is taken for it.

### Verdicts
- A name that starts with an accented letter sorts after Z, and so gets the wrong neighbors.
- Renaming a folder around a drag, as to "Block A (done)", makes the drag look like filing.

### Open files that aren't noticed
A report gives no line, and no warning, in these cases:
- The file isn't on a local disk, you may not read it, or it isn't yours and you aren't root.
- The file is opened after it was checked, or its editor only opens it to load and to save.
- The file has a write lease, and /proc doesn't show that its holder has it open for writing. Seeing
  that takes root or the holder's user, and doesn't work on btrfs, or for an NFS delegation. Rarely,
  a file is also passed over because one on another disk has a lease and the same inode number.
- The report can't read /proc/locks, and so checks no file.

### Leases and waiting
- To check for a writer, a report opens the file and takes a read lease for an instant, which makes
  a writer wait that long, or refuses one that won't wait.
- That check leaves a file shut if /proc/locks shows a write lease. But a lease that was taken in
  the last moment, or from outside the report's container, isn't seen there, and an old one can be
  missed too while other locks come and go. The check then breaks it, though it never waits, and the
  file gets no line.
- A scan reads a birth time by opening the file, which breaks a write lease, such as Samba's, and
  waits for its holder, for up to 45 seconds each by default. That can happen to any file during an
  inventory. In other commands, it can happen to a new file, one that an editor replaced when it
  saved, one that was moved or only renamed, and an edited one that a merge has put back. They spare
  the very file that was inventoried, edited in place or not, if it has its old name in its very
  folder, wherever that has gone.
- A pair that --set-aside compares is opened and waited for in the same way, even in a dry run.
- Linux itself recalls an NFS delegation when a merge renames its file.
- Another program's `flock` on the tree's top holds up a report for as long as it's held, perhaps
  with no message. A dry run whose output is waiting in a pager holds up inventories and reports.

### Undoing
- NFS can't refuse a taken name and rename in one step, so run undrag on the file server.
- Among some 100,000 entries or more, two codes may share a first half. A lapsed one can then be
  accepted, with word that another file is already back. Check the path that's printed.
- If a floor was dragged by copying and restored, and the copy is dragged again, its earlier code
  says that it may already be back.
- Running an undo again can move a hard link of a drawing that was saved anew, if that link is where
  the drawing was dropped, and has its spare name.
- A merge doesn't warn that the recreated folder has another owner.
- A symbolic link that stands in for the missing floor keeps its name, and then leads nowhere.
- An entry keeps its spare name if only the undo's last renames free its own, which can happen to
  one that was already called "x (put back)". A summary then lists it beside a path that nothing has.
- A killed undo can leave out its last warning, and its last steps too if its output is a pipe.

### Setting aside
- A duplicate is set aside whatever its rival's rights, even if only root may read the one that
  stays.
- Linux only tells of a duplicate's writer on a local disk, and only to root or the file's owner.
- A write in the instant between a duplicate's last check and its rename isn't noticed, but the
  duplicate is then still in FOLDER.
- A summary only has its own run's clashes, so a second run can say "0 clashes to settle" while one
  from the first remains. Look for "(put back" in the names.
- A merge with --set-aside becomes very slow at about 900 levels of folders.

### Making a folder again
- An inventory has no ACLs, so the folder loses any that it had, and inherits its parent's default
  one.
- An undo stops where a disk gives its new folder another owner or a wider mode, as NFS with
  root_squash does, unless those are the rights that it needs. Remove .undrag-unfinished, make the
  folder by hand, and run the undo again.
- If someone renames another folder onto .undrag-unfinished, the undo stops with exit code 1, and
  leaves that one's rights and contents alone. It stays under that name, or under the final one if it
  came in the last instant.
- An empty folder that's swapped in before the undo opens its own can't be told from that, if it's so
  new that the undo's scan didn't see it, and no older than its parent's last change (where the disk
  keeps birth times). It's given the rights if it belongs to the user who runs the undo, and is
  closed to everyone else. It's used as it is if it has exactly those rights already.
- An empty .undrag-unfinished that's there already is removed as an earlier run's, if it belongs to
  that user or to the deleted folder's owner. So is any empty folder that takes the name in the
  instant before a removal.

## Working on the code

A change has to pass `stet prove --thorough`, and then `stet test --thorough --scripts`.

The commands begin in src/main.stet and src/undo.stet. They read the tree with `scan`, pair it with
the inventory in `comparison`, and explain the moves in `drags`. `plan` works out an undo's steps,
`apply` takes them, and `report` has the words that are printed.

Each module's tests are beside it. Those in src/scenes run whole commands on a simulated machine, and
the scripts in test/ run the built program on a real disk. The spec functions, src/outcome.stet and
the models in src/witness.tests and src/sites.tests check the code, so keep them apart from it,
however alike they look.
