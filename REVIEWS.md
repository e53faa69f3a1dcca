# Reviews

## 2027-01-08, of 642812e

I ran the built program as root, on ext4 and tmpfs:
- About 40 cases by hand, with restored trees, copies, editors' backups, links, odd names, a cut
  inventory and killed undos.
- About 37,000 random histories, with 24,000 undos, each also as a dry run and, if it worked, again.
  None lost a file, panicked or hung, and no refusal or dry run changed a file.
- Reports and inventories during saves, drags, locks and leases.
- A drag of 200,000 files, a merge of 30,000, a copy of 108,000, and 8,000 drags. No command took
  4 seconds.

I didn't try another user, a second mount, Samba, NFS or btrfs.

### Bugs, worst first

**1. A floor that's at home is reported as dragged, once it has been merged or restored.**

    mkdir -p site/Issued "site/Level 2" "site/Level 3"
    for name in a b c; do echo $name > "site/Level 3/$name.pdf"; done
    undrag inventory site inv

    mkdir "site/Issued/Level 3"                       # a drawing is issued, on purpose
    mv "site/Level 3/a.pdf" "site/Issued/Level 3"
    echo sent > "site/Issued/Level 3/transmittal.txt"
    mv "site/Level 3" "site/Level 2"                  # the slip
    mkdir "site/Level 3"

The report rightly has the floor as likely accidental, and a.pdf as likely deliberate. Undo the
floor alone, and take another report.
- Right: it lists only a.pdf, as before. The floor has just gone back, and nothing else has changed.
- Seen: its one drag is `folder "Level 3" -> "Issued/Level 3" (2 files)`, a copy, **likely
  accidental**. Approving that undoes the deliberate move, takes transmittal.txt into the floor, and
  removes "Issued/Level 3". And a.pdf's code from the first report gets `"Level 3/a.pdf" is already
  back in its folder` and exit code 0, while the file is still in Issued.

It also happens with no move at all in a restored backup, which README.md says works. After the
inventory, put a `cp -a` of the tree in its place. Copy a.pdf into a new "Issued/Level 3", and then
append to "Level 3/a.pdf". The right answer is no drags, as in the tree that wasn't restored, since
no file is missing. The report has the same likely accidental drag, even for a floor of 200 files
that are all at their old paths.

**2. A folder that an undo makes again lets in a group that was shut out.** Tender belongs to group
100, holds the folder Bids, and has the ACL `user::rwx, user:1234:rwx, group::---, mask::rwx,
other::---`. Take an inventory, drag Bids elsewhere, remove the empty Tender, and undo the drag.
- Right: group 100 still can't open Tender, or at least there's a warning. An undo shouldn't let
  people see or change what wasn't theirs.
- Seen: Tender comes back with mode 770, group 100 and no ACL, so that group may read and write it,
  and user 1234 has lost its entry. The undo exits with 0, and gives no warning.

**3. A drag during an inventory silently spoils it for that folder.** The tree has an empty A, an M
with 100,000 files, an empty Z/L2, and Z/L3/a.pdf. Move Z/L3 into A while the inventory is in M,
which was 0.12 s after its start. Later, move L3 into Z/L2, and take a report.
- Right: the inventory has L3 once, in either place, or else fails or warns. The report lists L3.
- Seen: `Recorded 100,004 entries.` for a tree of 100,006, with exit code 0. A move the other way,
  from A to Z, gives 100,008. With either inventory, the report says `No drags since the inventory.`

**4. A report sometimes breaks a lease that was there all along, and leaves its file out.** Drag a
floor of 300 files. Hold each open for writing under a write lease, as the same user and in the same
container. Have another program take and drop a `flock` on a file outside the tree, with 1 ms
between. Then run `report --all`, several hundred times.
- Right: 300 `!` lines, and no lease broken. README.md and NOTES.md only excuse a lease that was
  taken at the last moment, or from outside the container.
- Seen: 2 of 500 reports broke a lease, and 2 lacked a line, with no warning. With no such `flock`,
  none of 500 did. With 3,334 leases among 100,000 dragged files, and five locks that came and went
  every 5 ms, one report of three broke a lease and counted 3,333 open files.

**5. In a large tree, a lapsed code can be accepted as another file's.** Drag 200,000 files from L3
into L2. In `report --all`, find two whose codes have the same first half. There were four such
pairs, and one was 155326.jpg and 182029.jpg. Undo the drag, move 155326.jpg to the top of the tree,
and give its code to an undo.
- Right: a refusal with exit code 1, since NOTES.md says that a code lapses if its entry is moved.
- Seen: `"L3/182029.jpg" is already back in its folder`, with exit code 0. 155326.jpg stays astray.

**6. Running an undo again can move a hard link that nobody approved.** Drag L3/a.pdf into L2, and
save it there by renaming it "a.pdf~" and writing a new a.pdf. Give that a hard link called
"L2/a (put back).pdf". Undo the drag, and then run the same command again.
- Right: the second run does nothing, as NOTES.md says of an entry that's already back.
- Seen: `moved "L2/a (put back).pdf" -> "L3/a (put back).pdf"`.

### For the owner to decide

These follow from rules or limits that are written down. I saw each, and each could hurt a user.
- **A floor that's dragged by copying, and then restored from a backup, gets "No drags".** Work that
  was added to the stray copy stays there, and only adds to the count of new entries. If the copy is
  dragged again, an earlier code says that the floor "may already be back", and exits with 0.
- **A report waits 45 s for each leased file that's new,** if its holder doesn't answer. That
  includes a drawing that never moved, but was saved by an editor that replaces the file, and an
  edited one that a merge has put back. A user would take rule 9 to cover the first of those.
- **A drag by copying that leaves the emptied folders behind** is reported as drags of files, all
  likely deliberate. Undoing them leaves the added work astray.
- **In a restored tree, a folder that's only renamed** is reported as drags of what it holds.
- **A drawing that's dragged alone gets "No drags"** if it's then saved twice beside a backup, or
  was saved that way once before the drag. So do two hard links that are dragged together and edited.
- **A backup that an undo left behind** is offered as the drawing, once the drawing is renamed.
- **A merge doesn't warn of another owner.** A folder of mode 700 went silently into another user's
  recreation of mode 700.
- **A `flock` on the tree's top holds up a report** for as long as it's held, with no message.
- **A killed undo can leave steps out of its output,** if that's a pipe. One printed 168 lines, and
  had set aside 174 files.

## 2027-01-08, a second look, of d67e755

The code is as it was for the review above, so I looked elsewhere, and didn't retry its findings.
- About 60 cases by hand: symbolic links, pipes, extreme times and sizes, rights, and one undo after
  another. Ten were without root's power to bypass modes.
- About 13,000 random histories of dragged folders, undone together or one at a time, and checked
  for where each file ended up. All 6,677 with only renames, in the inventoried tree, ended right.
  Of 6,389 with copying or in a restored tree, 22 didn't. In the eight that I read, a copy wasn't
  recognized, as in the second gap below, though one had landed at an inventoried folder's path.
- 1,200 reports of 300 open files, under load or among busy writers. None lacked a line.
- Setting aside 50,000 files (16 s), comparing a pair of 5 GB (14 s), and 40,000 codes (10 s).

I didn't try another user, a second mount, Samba, NFS or btrfs either.

### Bugs, worst first

**1. A user can have root's undo hand them someone else's private folder.** Everyone may write to
the top of the tree. Payroll belongs to user 2000, has mode 700, and holds a file, wages. Mine and
Mine/Photos belong to user 1234. Take an inventory, move Photos to the top, and remove Mine. Then
undo that drag as root, while this runs in the tree's top:

    while not os.path.exists(".undrag-unfinished"): pass
    os.rename("Payroll", ".undrag-unfinished")

I ran that as root too, but such a rename only takes the right to write to the top.
- Right: Payroll keeps its owner and mode. Nobody approved anything for it, and the undo didn't make
  it.
- Seen, in 40 of 40 runs: Payroll is given to user 1234, with mode 755, and is renamed Mine, with
  wages in it. The undo prints `made the folder "Mine"`, and exits with 0.

**2. Undoing two drags in turn, with --set-aside, leaves a floor without its drawing.**

    mkdir -p site/L2 site/L3 aside
    echo spec > site/L2/spec.pdf; echo spec > site/L3/spec.pdf
    undrag inventory site inv
    mv site/L3 site/L2; mkdir site/L3
    mv site/L2/spec.pdf site/L3       # someone takes the neighbor's in place of the missing one

Undo the floor with `--set-aside aside`, and then undo the report's other drag, that of spec.pdf.
- Right: each floor has its spec.pdf, as it does when both codes are given at once. By rule 5 what's
  approved goes back, and by rule 10 a file only leaves if its twin stays under that name.
- Seen: L3's own file is set aside, with `0 clashes to settle`, and then the other goes back to L2.
  L3 has no spec.pdf, though it's still in aside. Both undos exit with 0, and neither warns.

**3. Updating symbolic links makes up drags, and undoing those breaks the links.** On ext4, L2 and L3
each have a link, latest.pdf, to one of their own drawings. After the inventory, with no pause:

    ln -sfn e.pdf site/L2/latest.pdf; ln -sfn b.pdf site/L3/latest.pdf

- Right: no drags. Nothing moved, and every path is as it was.
- Seen, in 7 of 7 runs: `file "L2/latest.pdf" -> "L3/latest.pdf"`, with no `?` line. Its undo leaves
  L3 without a link, and L2 with a dangling "latest (put back).pdf". Ten floors gave nine drags.
  With 8 s between the two commands there was none.

NOTES.md's rule for a missing birth time allows this, but this disk keeps birth times, and nothing
says that links go without. Two files that the report may not read, saved by `sed -i`, do the same.

**4. A folder that an undo makes again gains an ACL that it never had.** The tree's top has a default
ACL that gives group 500 `rwx`. Tender has mode 770 and no ACL, so that group is shut out. Take an
inventory, drag Tender/Bids into L2, remove Tender, and undo the drag.
- Right: group 500 is still shut out, or there's a warning.
- Seen: Tender has `group:500:rwx` and `mask::rwx`, with exit code 0 and no warning. This is the
  reverse of the earlier review's bug 2, where an ACL was lost.

**5. A name that starts with an accented letter gets the wrong verdict.** The top holds Drainage,
Électricité, Façade, L2, L3 and Toiture, which is a file browser's order. Drag Électricité into Façade.
- Right: likely accidental, since NOTES.md has names "sorted as a file browser does".
- Seen: unclear. Dragged into Toiture, it's likely accidental, as "listed next to it".

**6. Renaming a folder around a drag changes its verdict.** Drag "Block A/Electrical" into its
neighbor, "Block A/Fire". Then rename "Block A" to "Block A (done)" or "Old Mill".
- Right: it's still likely accidental. It never left the block, and a rename isn't a drag.
- Seen: unclear, with `- put in a folder for old things`.

### For the owner to decide

These follow from rules or limits that are written down, or fail with a message. I saw each.
- **Of two copies of a floor, the one that nobody worked in is taken for the drag.** Copy L3 into
  Issued, drag L3 into L2 by copying, and edit one of its 200 files there. The one drag is `"L3" ->
  "Issued/L3"`. With a smaller floor I undid that: the issued set left Issued, the markup stayed
  astray, and the next report had "No drags".
- **A floor that's dragged by copying isn't one drag if half of its files were moved elsewhere,** as
  to Superseded, though the report knows where those are. The rest are "likely deliberate" drags of
  files, and added work stays astray.
- **An undo that's run again can say `0 clashes to settle` while one remains.** The run that stopped
  had left the edited drawing as "a (put back).pdf", so no summary ever lists it.
- **A duplicate is set aside whatever its rival's rights.** A foreman's drawings of mode 664 left the
  tree, without a warning, in favor of restored ones that only root may read.
- **A link that stands in for the missing floor keeps its name.** After `ln -s L2/L3 L3`, the floor
  comes back as "L3 (put back)", and L3 then leads nowhere.
- **A dragged drawing gets "No drags" if it has gained a hard link,** as from `cp -al L3 Issued`.
- **A floor that was empty in the inventory, once merged, gets "No drags"** when it slips again with
  new work in it.
- **A report doesn't say that its inventory left out a folder.** A drag out of that folder gets
  "No drags" and exit code 0.
- **A leased file that was only renamed in its folder holds up a report for 45 s.** README.md allows
  that, but rule 9 doesn't.
- **A dry run whose output is waiting in a pager holds up every inventory and report.** I saw it with
  3,000 steps. They say that they're waiting for the lock.
- **One chain of 70 nested folders can make every inventory fail,** with "it's busy", if files come
  and go near its top (20 of 20). A merge of 900 levels with --set-aside took 23 steps in 25 s, where
  one of 700 levels took all of its steps in 2 s.
