# undrag

Finds the folders and files that were dragged astray in a shared tree on Linux, and puts back the
ones that you approve, along with the work that was done in them since.

Build it with `stet release -o out/undrag`, and put out/ on your PATH.

    undrag inventory TREE INVENTORY                 # record where everything is, in a new file
    undrag report TREE INVENTORY [--all]            # list the drags since, most suspicious first
    undrag undo TREE INVENTORY CODE... [--dry-run]  # reverse the drags with these codes
    undrag undo ... --set-aside FOLDER              # and move duplicates out of the tree

Take an inventory each night, with the date in its name. The exit code is 0 for success, 1 for a
failure, 2 for a wrong command line, and 3 if an inventory or a report had to leave out a folder
that you may not read. A closed pipe, as with `| head`, can stop a command with 141, even partway
through an undo. An inventory or an undo whose output can't be written otherwise ends with 101.

A report or an undo refuses what seems to be another tree, such as another site's folder or an empty
mount point. A restored backup works, and so does the inventoried folder, however much it has lost.
A file's path is enough to count, so a site made from the same template of files isn't refused.

## An example

A floor is dropped in its neighbor. One foreman works on in it, and another makes it again.

    mkdir -p site/Archive "site/Level 2" "site/Level 3" site/Tender
    echo original > "site/Level 3/plan.pdf"
    undrag inventory site monday.inventory

    mv site/Tender site/Archive
    mv "site/Level 3" "site/Level 2"
    echo added > "site/Level 2/Level 3/snags.txt"
    mkdir "site/Level 3"
    echo redrawn > "site/Level 3/plan.pdf"
    undrag report site monday.inventory

The report gives each drag a code. Yours will differ.

    2 drags since the inventory.

    42b03421-84ea0c  likely accidental
      folder "Level 3" -> "Level 2/Level 3" (2 files)
      + dropped into the folder listed next to it
      + someone has since recreated it
      + put inside another of its numbered series

    9e5d19cb-317d91  likely deliberate
      folder "Tender" -> "Archive/Tender" (0 files)
      + dropped into another folder of the same list
      - put in a folder for old things

    Other changes: 3 entries new, 0 gone.

Approve the first with `undrag undo site monday.inventory 42b03421-84ea0c`. Both plans are kept, and
Tender stays in the archive.

    moved "Level 2/Level 3/snags.txt" -> "Level 3/snags.txt"
    moved "Level 2/Level 3/plan.pdf" -> "Level 3/plan (put back).pdf"
    removed the emptied folder "Level 2/Level 3"

If an undo is cut short, run it again, with codes from a new report if it asks for them.
Then take a last report, since the first run may have changed what a copy is recognized by.

## Folders that are made again

If the folder that an entry left has been deleted, an undo makes it again, with its old owner, group
and mode where it may set them. An inventory has no ACLs, so the folder loses any that it had, and
inherits its parent's default one. Each gets this warning on standard error, even in a dry run:

    undrag: "Tender": check who may open it, since its ACL may differ from before

Until it has its rights, the folder is called .undrag-unfinished. If someone renames another folder
onto it, the undo stops with exit code 1, and leaves that one's rights and contents alone. It stays
under that name, or under the final one if it came in the last instant. These can't be told apart:
- An empty folder that's swapped in before the undo opens its own, if it's so new that the undo's
  scan didn't see it, and no older than its parent's last change (where the disk keeps birth times).
  It's given the rights if it belongs to the user who runs the undo, and is closed to everyone else.
  It's used as it is if it has exactly those rights already.
- An empty .undrag-unfinished that's there already, and belongs to that user or to the deleted
  folder's owner. It's removed as an earlier run's. So is any empty folder that takes the name in
  the instant before a removal.

Some disks give a new folder another owner or a wider mode, as NFS with root_squash does. Unless
those are the rights that it needs, the undo stops there too. Remove .undrag-unfinished, make the
folder by hand, and run the undo again.

## Drawings that are open

An editor's next save can fail if its file is moved. So a drag's section ends with those of its
files that someone has open for writing: the first five, or all of them with `--all`. An undo moves
them all the same.

      ! open for writing: "Level 2/Level 3/plan.pdf"

No such line doesn't mean that nobody is at work. These get no line, and no warning:
- A file that isn't on a local disk, that you may not read, or that isn't yours unless you're root.
  So run the report as root on the file server.
- One that's opened after it was checked, or whose editor only opens it to load and to save.
- One with a write lease, unless /proc shows that its holder has it open for writing. That takes
  root or the holder's user, and doesn't work on btrfs, or for an NFS delegation. Rarely, a file is
  also passed over because one on another disk has a lease and the same inode number.
- Every file, if /proc/locks can't be read.

To check a file, a report opens it and takes a read lease for an instant, which makes a writer wait
that long, or refuses one that won't wait. It leaves a file shut if /proc/locks shows a write lease.
Careful: a lease that was taken in the last moment, or from outside the report's container, isn't
seen there, and an old one can be missed too while other locks come and go. The check then breaks
it, though it never waits, and the file gets no line.

## Setting duplicates aside

If the missing floor was restored from a backup, most of what goes back is there already. With
`--set-aside FOLDER`, a file that would get a spare name is moved into FOLDER instead, if the one
that has its name has the same bytes. The undo then ends with the clashes that it has left for you.

    set aside "Level 2/Level 3/a.pdf" as "Level 3/a.pdf"
    moved "Level 2/Level 3/b.pdf" -> "Level 3/b (put back).pdf"
    removed the emptied folder "Level 2/Level 3"
    1 duplicate, 1 clash to settle.
      "Level 3/b (put back).pdf" (edited) beside "Level 3/b.pdf"

The word says whether the returning entry is a `folder`, is `new` since the inventory, or is
`unchanged` or `edited`, going by its size and modification time. FOLDER has to exist, on the tree's
file system and mount, and can't be the tree, inside it or above it. Nothing in it is replaced.

A file stays in the tree if it, or the one that has its name, is in a drag of its own that you
didn't approve. So does one that's open for writing, or a pair that you may not read, with a
warning. Linux only tells of a writer on a local disk, and only to root or the file's owner. A
duplicate also stays if its spare name is the name that another entry returns to.

An entry keeps its spare name if only the undo's last renames free its own, which can happen to one
that was already called "x (put back)". The summary then lists it beside a path that nothing has.

## How it works

An entry is known by its inode number and birth time, which a rename keeps. One that was moved by
copying and deleting is recognized by names and sizes, and the report says so. An undo is rehearsed
in memory, and then made by renames that refuse to replace anything. No link is followed. Only
--set-aside reads what's in a file: each pair of equal size before the first step, and a duplicate
and its rival again just before the move. NOTES.md has the finer rules.

A copy is only taken for a folder if it holds more of that folder's files than the folder in the old
place does, with a file of another size counting half. If the parent isn't the very one inventoried,
as in a restored tree, the old place also wins just by having all of their paths. This can hide a
drag by copying: once the floor has been restored, the report says "No drags", and work in the stray
copy only counts as new. Under the very parent, a complete issued copy still wins over a merged or
restored floor in which a drawing has been edited.

A symbolic link has no birth time here, so its inode number only counts along with its old size and
modification time. A new link that gets all three from another is still taken for that one.

Some editors save by renaming plan.dwg to plan.bak, plan.dwg.bak or plan.dwg~, and writing a new
plan.dwg. The new file is then the one that goes back, and the backup stays where it is. A second
save that deletes the backup hides the drag. A backup that was left behind may be reported again, if
its drawing is later renamed, moved or deleted.

A birth time is read by opening the file, which breaks a write lease, such as Samba's, and waits for
its holder. A report, a dry run or an undo never does that to the very file that was inventoried,
edited in place or not, if it has its old name in its very folder, wherever that has gone. Such a
file is only opened by a report's check for writers, as above, and as one of a pair that --set-aside
compares, even in a dry run. That pair and other files may be waited for, 45 seconds each by
default. Those include a file that an editor replaced when it saved, one that was only renamed, an
edited one that a merge has put back, and any file during an inventory. Linux itself recalls an NFS
delegation when a merge renames its file.

Careful: a scan enters other disks and snapshots inside the tree. Their inode numbers can repeat the
tree's, which may hide a drag or get the inventory refused.

A report on a million files took about 3 seconds and 450 MB, with the tree in the system's cache.
With all of them in a drag, and so checked for writers, it took 9 seconds.

## Known limits

REVIEWS.md has an example of most of these.

Inventories
- A folder that's dragged during an inventory can be left out or recorded twice, with no warning.
  That inventory then misses its later drags, so take it when nobody is at work.
- A report doesn't say that its inventory left out a folder, and misses drags out of that one.
- A chain of some 70 nested folders can make every inventory fail as busy, if files come and go near
  its top. A merge with --set-aside becomes very slow at about 900 levels.

Drags that are missed, split or made up
- Of two copies of a floor, the one that nobody worked in is taken for the drag.
- A drag by copying is reported as drags of files if it leaves the emptied folders behind, or if half
  of its files were moved elsewhere. Undoing those leaves the added work astray.
- In a restored tree, a folder that's only renamed is reported as drags of what it holds.
- A floor that was empty in the inventory, and has been merged, isn't found when it slips again.
- A drawing that's dragged alone is missed if it has gained a hard link, or was saved beside a backup
  before the drag. So are two hard links that are dragged together and edited.
- Files of one name that the report may not read can seem to be dragged, if an editor replaces them.

Verdicts
- A name that starts with an accented letter sorts after Z, and so gets the wrong neighbors.
- Renaming a folder around a drag, as to "Block A (done)", makes the drag look like filing.

Undoing
- Among some 100,000 entries or more, two codes may share a first half. A lapsed one can then be
  accepted, with word that another file is already back. Check the path that's printed.
- If a floor was dragged by copying and restored, and the copy is dragged again, its earlier code
  says that it may already be back.
- Running an undo again can move a hard link of a drawing that was saved anew, if that link is where
  the drawing was dropped, and has its spare name.
- A merge doesn't warn that the recreated folder has another owner. A duplicate is set aside whatever
  its rival's rights, even if only root may read the one that stays.
- A symbolic link that stands in for the missing floor keeps its name, and then leads nowhere.
- A summary only has its own run's clashes, so a second run can say "0 clashes to settle" while one
  from the first remains. Look for "(put back" in the names.
- A killed undo can leave out its last warning, and its last steps too if its output is a pipe.

Waiting
- Another program's `flock` on the tree's top holds up a report for as long as it's held, perhaps
  with no message. A dry run whose output is waiting in a pager holds up inventories and reports.

## What's proved, and what isn't

The proofs cover the middle of the job. They start from the program's view of which of today's files
and folders is which in the inventory, and which folder recreates which. Reading the tree and forming
that view are only tested, and a wrong view can hide a drag or make one up. The proofs end at a
report's text, and at an undo's plan, which is its list of steps. The paths in a step, the name that
it gives an entry, and what it does on the disk are only tested too.

Proved, or checked by the compiler, about your files:
- The program has no call that overwrites or deletes a file. It can only save a new file (the
  inventory), rename to a free name, make a folder, set an owner or a mode, and remove an empty
  folder. This trusts Linux to refuse a taken name. NFS can't do that in one step, so run undrag on
  the file server.
- An owner, a group or a mode is only set on an open folder that was found to belong to the user who
  runs the undo, and to be closed to everyone else. That it's also new and empty is only tested.
- A report and a dry run change nothing.
- A tree that's judged to be another one gets no list of drags, and an undo changes nothing in it.
  Judging that is only tested.

Proved about a report:
- An entry that's still in its own folder is never counted as a move, wherever that folder went. One
  that's recognized elsewhere always is, if its folder still exists and it isn't in a recreation of
  that folder.
- Each move is in exactly one drag, and the report has one section for each drag, in order of score.
  Which files share a drag, and what a section says, are only tested. The scores are a rule of thumb.
- Finding that a file is open only adds to the end of a section, and changes no code, verdict or
  order. Each file that's named there is a regular one that the drag held when the tree was scanned.
  Finding which are open, leaving none out, their order and how a path is written are only tested.
- The check for writers leaves a file shut if it has seen that the file has a write lease. Seeing
  the leases, and not waiting for one that it missed, are only tested. The scan before that check
  may still open a leased file and wait for it, as "How it works" says.

Proved about an undo:
- It plans only for drags whose codes you gave. An entry that it counts as already back, or a newer
  one that's taken for it, exists and hasn't left a folder that still does. That this is the entry
  that your code was for is only tested, as are accepting a good code and refusing a lapsed one.
- It moves, renames or removes only what you approved, and what's inside that. So what's in a
  recreated folder stays put, unless you approved it or a folder around it.
- After each step, an entry that you didn't approve is still in its folder, or has only passed
  between a folder and its recreation. So its move isn't undone. Of an entry in a wholly new folder,
  this only says that it's still in a new folder.
- Each approved entry, or the folder that it's merged into, ends in the folder that it left or a
  recreation of that. It isn't proved that there will be a plan: an undo could refuse, or never
  finish planning.
- It takes its plan's steps in order, each once, and stops at the first that fails. If it succeeds,
  and isn't a dry run, it has taken them all.
- If it succeeds, even as a dry run, it has warned of each folder that its plan makes. The warning's
  words, and that it reaches standard error, are only tested.

Proved about --set-aside, where a returning entry's rival is the one that has its name:
- All that it changes in a plan is to set aside returning files that were found to be duplicates.
  None of those is another clash's rival, and neither it nor its rival is in a drag of its own that
  you didn't approve. They may still be inside a dragged folder that you didn't approve.
- Each clash in the plan is set aside, or has a line in the summary that a successful run prints.
  That the plan lists every clash with the right rival, and what a line says, are only tested.
- Two files compare as the same just if they have the same bytes, unless they change meanwhile. A
  duplicate is never moved until it and its rival have compared as the same a second time.

Checked on every undo:
- The plan never uses a name that's taken, puts a folder inside itself, merges one with itself or
  removes one that isn't empty. That last check is what keeps a merge from leaving work behind.
- Just before each move, the entry and both folders have the inode numbers that were planned for.
- A duplicate and its rival still have the sizes and times that they had when they were compared. A
  write in the instant between that check and the rename isn't noticed, but the duplicate is then
  still in FOLDER.

Tested on generated histories of drags, by renaming or by copying, mixed with other work:
- The moves and drags are those that the history made. Where an entry has a new inode, the program's
  guess has to be one that the history supports. A copy has to win over its old place, and a whole
  one that does, and has no rival, has to be found.
- Replacing symbolic links where they stand changes no move, whichever inode numbers they get.
- Undoing every drag brings back the latest revision of a file that was saved beside its backup, and
  keeps both.
- A refusal names an obstacle that's really there, and that the other approved drags don't take
  away. Where a merge could either bring a name into the way or clear it, both answers pass.
- An approved entry returns to the very folder that it left, if that survives. The rest stay in
  their folders unless those are merged away, and only give up a name that something else has.
- A code stands for the same entry with any day's inventory, or is refused.
- An undo of one entry that's cut short is finished by the same code, though a spare name may stay.
  That leaves out a first run that changed which other folders are taken for copies.

Without birth times, the generated histories only have drags by renaming, and only links reuse inode
numbers. The rest is tested there on examples. An undo is also tested against kills, power cuts, disk
errors, a second undo, files and folders that are made meanwhile, and a folder that's swapped for
its unfinished one before each file operation. That a report or an undo leaves the leases of files
that stayed alone is tested on a real disk, with generated drags by renaming.

Setting aside is tested on generated histories, in memory and on a real disk, to leave the tree that
a plain undo does, less the duplicates. It's also tested against kills, power cuts, disk errors, and
an edit of either file before each file operation. Undoing drags one at a time, in any order, is
tested to leave each folder with its files.
