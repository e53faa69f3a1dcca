# Notes

## Open questions
- Should a merged floor that has all of its paths always win over a copy? It only does if its parent
  isn't the very one inventoried. So once one of its drawings is edited, a complete issued copy holds
  more, and is reported as a drag. Ruling that out would hide a floor that was dragged by copying
  and then wholly redrawn.
- Does an undo have to make folders on NFS with root_squash, or on a disk that ignores a new
  folder's mode? Its own folder looks like someone else's there, so it stops, to keep rule 15.

## Rules that must always hold
1. Undoing a drag never overwrites or deletes anyone's file, even if it's cut short.
2. Whatever someone put in a recreated folder stays there, under its own name. That leaves out a
   recreated folder that's inside a returning one.
3. A move that I didn't approve is never undone.
4. A folder that moved whole is reported as one move.
5. What I approve goes back, with the files that were added or edited since.
6. Looking changes nothing: neither a report nor a dry run touches the tree, or the set-aside
   folder.
7. When I approve a drawing that was saved anew beside its backup, the saved one goes back, and
   neither is lost.
8. A refusal changes nothing.
9. The very file that was inventoried never holds up a report or an undo, if it stayed in its folder
   under its old name. The one exception is a clash and its rival of equal size, which --set-aside
   opens, even in a dry run.
10. A file leaves the tree only if one with the very same bytes stays in it, under the name that it
    was returning to.
11. Setting aside never overwrites or deletes anything, in the tree or in the set-aside folder, even
    if it's cut short.
12. With --set-aside, every clash of a finished run is either set aside or in the summary.
13. A section of a report only names files that its drag holds.
14. An open file never changes a drag's code, its verdict or its place in the list.
15. An undo never changes the owner, group or mode of anyone's existing folder or file.
16. No folder is reported as dragged to a copy that holds less of it than its old place.
17. No file is set aside in favor of one that's itself astray.

## Other rules
Inventories
- An inventory never replaces a file, and only its owner can read it.
- One that's damaged is refused. So is one of a folder above or below the tree, if the disk keeps
  birth times.
- If the top folder isn't the very one that was inventoried, and fewer than half of the inventory's
  files are recognized in it, a report or an undo refuses before it looks at any code. A file with
  its old path counts as recognized, whatever its size, so another site that was made from the same
  template of files isn't refused. Without a birth time, the top is known by its inode number alone.
- A scan enters other disks and snapshots inside the tree.
- A scan isn't a snapshot. What's dragged during one may be left out or recorded twice, silently.

Reports
- Each folder is a drag of its own. Files that went from one folder to one other are one drag, and
  each also has its own code.
- A rename within one folder isn't a drag, and is never undone. An entry that was both moved and
  renamed is one move, and gets its old name back. But a renamed folder that isn't known by its
  inode, as in a restored tree, counts as new, and what it holds as dragged.
- Adjacent means next to it in the inventory, with or without folders first. Names sort without
  regard to case, numbers by value, and accented letters after Z.
- The words that mark a folder for old things, such as "archive", are English. They count if more of
  today's path has them than the old one did, even if a folder around the drag was only renamed.
- A new folder counts against a drag, unless it's of the entry's numbered series, and in the folder
  that the entry left or a recreation of that. It then gives the clues that it would if it alone had
  been added to the inventory.
- What someone has carried back into a recreated folder is at home.
- An entry whose folder is gone hasn't moved if it has its old path, whichever folder now holds it.
- Where a birth time is missing, as it is for an entry that this user may not open, an inode number
  only counts if the entry has its old size and time, an unchanged entry of its own, or its old name
  at a new path.
- A symbolic link never has a birth time, and its inode number only counts if it has its old size
  and modification time. One that's replaced where it stood isn't a drag.
- A file with its old name and inode number, in its very folder, is taken for the inventoried one
  without being opened, and so are its other hard links. In a recreated folder, as after a merge, it
  needs its old size and time too.
- What's in a folder that can't be listed today counts as gone.
- Of a file's hard links, one that moved is known by its inode if all the others stayed put, and
  none has been added.
- A copied folder is recognized if its original is gone, and it keeps its name, is somewhere new, and
  holds most of the files that went missing, even those that were moved elsewhere. An edited file
  counts half, so of two copies the less edited wins. A tie isn't guessed at, and a file with over
  64 lookalikes may not count. Once an undo gives such a folder a spare name, a report may list its
  files as drags.
- If there's a folder in the old place, a copy also has to hold more of the inventoried files, at
  any depth, than that one does. The old place is under the old name in the parent, wherever that
  has gone. If that parent, even the top, isn't the very one inventoried, the old place also wins if
  it has all of those files' paths, whatever their sizes. None of this applies to a folder that's
  known by its inode, or that had no files.
- A folder holds a file if it has the very file anywhere, or has one at that file's path that isn't
  known by its inode to be another. One of another size counts half.
- A lone file with a new inode is recognized only by a unique name, size and modification time, and
  only if its old name is free. So one that was dragged alone, and then saved by an editor that
  replaces files and keeps no backup, counts as one gone and one new.
- Where a file now has one of its backup names, a file with its old name that would count as new is
  taken for it: first one beside the backup, and then one in the folder that it left, wherever that
  is now. The backup then counts as new, and stays where it is. With no such file, it was only
  renamed. A file's own name is never its backup name.
- If several backups lead to one new file, one that's beside it wins over one that left its folder.
  In a tie, each was only renamed.
- The rule for backups has no memory. One that an undo left behind is reported again if its drawing
  is later renamed, moved or deleted, or went back under a spare name beside another inventoried
  file. And a newer file of the old name beside it is taken for the drawing.

Open files
- A drag's section ends with a line for each of its regular files that someone has open for writing,
  under any of its names. A folder's files are all that it holds today, even those of another drag.
  The paths are in byte order, and without --all the first five are followed by a count of the rest.
- A file that can't be checked, or has gone or been replaced since the scan, gets no line and no
  warning, and doesn't change the exit code.
- Rule 9 outranks the warning. A file whose write lease /proc/locks shows isn't opened for it, and
  only gets a line if /proc shows that the holder has it open for writing. If /proc/locks can't be
  read, no file is checked.
- The check for writers may break a lease that /proc/locks didn't show, but never waits for it. That
  can be one that was just taken, one from outside the report's container, or an old one that was
  missed while other locks came and went.
- An undo still moves an open file, and says nothing of it, unless it's a clash for --set-aside.

Undoing
- A code lapses if its entry is moved or renamed again, replaced or deleted. A code for several
  files also lapses if its drag gains or loses one. One lapsed code, or one drag that can't go back,
  refuses the whole command before anything changes.
- A lapsed code is still accepted, and does nothing, if its first half is that of an entry that
  counts as back. In a large tree, that can be another entry's by chance.
- A code lasts through a spare name, unless that had to be shortened. It also goes on approving a
  copy or a saved file that a new report would no longer recognize, and a file with a backup's name
  that has been recreated since the report.
- A code is refused with an inventory that doesn't have that very entry at its old path.
- The code of a single entry that's already back is accepted, and does nothing. A deleted entry
  counts as back if a new one of its kind has its old name and place, as after a merge. An undo
  then only says that it may be back, and how many of its files are gone. It still exits with 0, so
  that a finished merge can be run again.
- The code of a saved file that's back does move a hard link to it, if that's under its spare name
  where the file was dropped.
- A new file that has a deleted one's name, place and inode number can't be told from an edit. For
  both, an undo says "already back", and warns that it may be a newer file.
- An entry returns to the folder that it left, wherever that is now. If the folder was deleted, it's
  made again with its old mode, and its old owner and group if this user may set them. Until it has
  them it's called .undrag-unfinished, and running the undo again clears one that was left.
- An undo stops with exit code 1 if it finds another folder under that name, and leaves its rights
  and contents alone. One that was there already is only cleared if it's empty, and belongs to this
  user or to the owner of the folder that's being made.
- Each folder that an undo makes again in the tree, or that a dry run would, gets a warning that its
  ACL may differ, whether or not it had one. That changes neither the steps nor the exit code.
- A drag can't go back if its old folder is now inside it, or is gone and something else has its
  name, unless another approved drag clears the way. If an approved entry has that name itself, it
  first steps aside to a spare one.
- On a clash, the recreated folder's entry keeps its name, and the returning one is put beside it.
- A recreated folder that's inside a returning one travels with it, like any added work. If it then
  meets another recreation, it's merged into that one, whose entries keep their names.
- A returning entry whose name is taken becomes "NAME (put back)", then "NAME (put back 2)", with a
  file's extension last. It gets its own name after all if the same run frees that, but not
  if the undo was cut short in between, or if only the undo's last renames free it. Those are the
  ones that give other entries their own names back.
- A folder is merged only with its recreation. It goes beside an inventoried folder that was moved
  or renamed to its name, and beside a recreation if either can't be listed.
- After a merge, the recreated folder's owner, mode and ACL apply. An undo warns if the mode or the
  group differs from the dragged folder's.
- An undo stops at the first step that fails, and keeps the steps before it. It never copies, so it
  fails for a drag onto another file system. It syncs the names that it changes, and not what's in
  the files.

Setting aside (only with --set-aside FOLDER)
- A clash is an entry that the undo would leave under a spare name, and its rival is the entry that
  ends up with its name. If both are regular files with the same bytes, whatever their times, the
  returning one is a duplicate, and is renamed into FOLDER. The rival isn't touched.
- A file gets its spare name all the same, and is in the summary, if it or its rival is in an
  unapproved drag of its own. So, with a warning, does one that's open for writing, where Linux can
  tell, or if it or its rival may not be read.
- A duplicate that's also a rival stays in the tree, and both clashes are in the summary. That
  happens when its spare name, such as "a (put back).pdf", is the one that another entry returns to.
- Only pairs of equal size are opened, and memory doesn't grow with a file's size.
- If either file is changed, replaced or removed between the comparison and the check just before
  the move, the undo stops. A new mode or owner counts as a change. It also stops if someone has
  opened the duplicate for writing since.
- All pairs are compared before the first step, so a file that's missing or replaced by then, or a
  failed read, refuses the whole command. A pair of two sizes gets no warning.
- What isn't set aside gets the name that it would without the option, so "(put back 2)" may stand
  alone. A duplicate whose rival only gets the name later waits under its spare name until the end.
- With --set-aside, a file that's gone also counts as back if a new one has its name in its folder's
  recreation. The code of a duplicate whose rival is another inventoried file lapses.
- FOLDER has to be an existing folder on the tree's file system and mount, and not the tree, inside
  it or above it, even through a link. Otherwise the undo refuses before it looks at any code.
- A duplicate's path in FOLDER is its rival's final path in the tree, with the usual spare name if
  that's taken. Folders are made there only as needed, silently, with mode 700. If a link or a file
  is where a folder is needed, the step fails, which a dry run doesn't foresee.
- A successful undo or dry run ends with the counts of duplicates and of other clashes, even if both
  are 0. It lists the latter by their final paths, in byte order. They don't change the exit code,
  and leave out what an earlier run put under a spare name.
