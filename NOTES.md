# Notes

## Rules that must always hold
1. An undo never overwrites or deletes anyone's file, or anything in the set-aside folder, even if
   it's cut short.
2. An undo never changes the owner, group or mode of anyone's existing folder or file.
3. A report, a dry run and a refusal change nothing, in the tree or in the set-aside folder.
4. A move that I didn't approve is never undone.
5. What I approve goes back, with the files that were added or edited since. Of a drawing that was
   saved anew beside its backup, the saved one goes back, and neither is lost.
6. Whatever someone put in a recreated folder stays there, under its own name. That leaves out a
   recreated folder that's inside a returning one.
7. A file leaves the tree only if one with the very same bytes stays in it, under the name that it
   was returning to, and isn't itself astray.
8. With --set-aside, every clash of a finished run is either set aside or in the summary.
9. A folder that moved whole is reported as one move.
10. No folder is reported as dragged to a copy that holds less of it than its old place.
11. A section of a report only names files that its drag holds.
12. The very file that was inventoried never holds up a report or an undo, if it stayed in its
    folder under its old name. This outranks warning that it's open. The one exception is a clash
    and its rival of equal size, which --set-aside opens, even in a dry run.

## Other rules
These are the ones that neither SPEC.md nor README.md gives.

Inventories
- An inventory can only be read by its owner.
- One that's damaged is refused. So is one of a folder above or below the tree, if the disk keeps
  birth times.
- If the top folder isn't the very one that was inventoried, and fewer than half of the inventory's
  files are recognized in it, a report or an undo refuses before it looks at any code. Without a
  birth time, the top is known by its inode number alone.

Reports
- Each folder is a drag of its own. Files that went from one folder to one other are one drag, and
  each also has its own code.
- A rename within one folder isn't a drag, and is never undone, though a folder has to be known by
  its inode for that. An entry that was both moved and renamed is one move, and gets its old name
  back.
- Adjacent means next to it in the inventory, with or without folders first. Names sort without
  regard to case, and numbers by value.
- The words that mark a folder for old things, such as "archive", are English. They count if more of
  today's path has them than the old one did, even if a folder around the drag was only renamed.
- A new folder counts against a drag, unless it's of the entry's numbered series, and in the folder
  that the entry left or a recreation of that. It then gives the clues that it would if it alone had
  been added to the inventory.
- What someone has carried back into a recreated folder is at home.
- An entry whose folder is gone hasn't moved if it has its old path, whichever folder now holds it.
- Where a birth time is missing, as it is for an entry that this user may not open, an inode number
  only counts if the entry has its old size and time, an unchanged entry of its own, or its old name
  at a new path.
- A file with its old name and inode number, in its very folder, is taken for the inventoried one
  without being opened, and so are its other hard links. In a recreated folder, as after a merge, it
  needs its old size and time too.
- What's in a folder that can't be listed today counts as gone.
- Of a file's hard links, one that moved is known by its inode if all the others stayed put, and
  none has been added.
- A copied folder is recognized if its original is gone, and it keeps its name, is somewhere new, and
  holds most of the files that went missing, even those that were moved elsewhere. An edited file
  counts half, so of two copies the less edited wins. A tie isn't guessed at, and a file with over
  64 lookalikes may not count. Once an undo gives such a folder a spare name, a report may list its
  files as drags.
- When a copy is weighed against the old place, files count at any depth. The old place is under the
  old name in the parent, wherever that has gone, and even the top may not be the very parent.
  Nothing is weighed for a folder that's known by its inode, or that had no files.
- A folder holds a file if it has the very file anywhere, or has one at that file's path that isn't
  known by its inode to be another. One of another size counts half.
- A lone file with a new inode is recognized only by a unique name, size and modification time, and
  only if its old name is free. So one that was dragged alone, and then saved by an editor that
  replaces files and keeps no backup, counts as one gone and one new.
- Where a file now has one of its backup names, a file with its old name that would count as new is
  taken for it: first one beside the backup, and then one in the folder that it left, wherever that
  is now. The backup then counts as new, and stays where it is. With no such file, it was only
  renamed. A file's own name is never its backup name.
- If several backups lead to one new file, one that's beside it wins over one that left its folder.
  In a tie, each was only renamed.
- A backup that an undo left behind is reported again if its drawing went back under a spare name,
  beside another inventoried file. A newer file of the old name beside that backup is taken for the
  drawing.

Open files
- A regular file counts as open for writing under any of its names. A folder's files are all that it
  holds today, even those of another drag. The paths are in byte order, and a list that's cut short
  ends with a count of the rest.
- A file that has gone or been replaced since the scan is passed over in silence, like one that
  can't be checked. Neither changes the exit code.

Undoing
- A code lapses if its entry is moved or renamed again, replaced or deleted. A code for several
  files also lapses if its drag gains or loses one. One lapsed code, or one drag that can't go back,
  refuses the whole command before anything changes.
- A code lasts through a spare name, unless that had to be shortened. It also goes on approving a
  copy or a saved file that a new report would no longer recognize, and a file with a backup's name
  that has been recreated since the report.
- A code is refused with an inventory that doesn't have that very entry at its old path.
- The code of a single entry that's already back is accepted, and does nothing. A deleted entry
  counts as back if a new one of its kind has its old name and place, as after a merge. An undo
  then only says that it may be back, and how many of its files are gone. It still exits with 0, so
  that a finished merge can be run again.
- A new file that has a deleted one's name, place and inode number can't be told from an edit. For
  both, an undo says "already back", and warns that it may be a newer file.
- An entry returns to the folder that it left, wherever that is now.
- An undo stops with exit code 1 at a leftover .undrag-unfinished that it may not clear.
- A drag can't go back if its old folder is now inside it, or is gone and something else has its
  name, unless another approved drag clears the way. If an approved entry has that name itself, it
  first steps aside to a spare one.
- A recreated folder that's inside a returning one travels with it, like any added work. If it then
  meets another recreation, it's merged into that one, whose entries keep their names.
- A spare name is "NAME (put back)", then "NAME (put back 2)", with a file's extension last. The
  entry gets its own name after all if the same run frees that before its last renames, which are
  the ones that give names back. It doesn't if the undo was cut short in between.
- A folder is merged only with its recreation. It goes beside an inventoried folder that was moved
  or renamed to its name, and beside a recreation if either can't be listed.
- After a merge, the recreated folder's owner, mode and ACL apply. An undo warns if the mode or the
  group differs from the dragged folder's.
- An undo stops at the first step that fails, and keeps the steps before it. It never copies, so it
  fails for a drag onto another file system. It syncs the names that it changes, and not what's in
  the files.

Setting aside (only with --set-aside FOLDER)
- Clashes and rivals go by the names that entries would end up with. Only a pair of regular files
  can make a duplicate, whatever their times, and the rival isn't touched.
- Memory doesn't grow with the size of the files that are compared.
- If either file is changed, replaced or removed between the comparison and the check just before
  the move, the undo stops. A new mode or owner counts as a change. It also stops if someone has
  opened the duplicate for writing since.
- All pairs are compared before the first step, so a file that's missing or replaced by then, or a
  failed read, refuses the whole command. A pair of two sizes gets no warning.
- What isn't set aside gets the name that it would without the option, so "(put back 2)" may stand
  alone. A duplicate whose rival only gets the name later waits under its spare name until the end.
- With --set-aside, a file that's gone also counts as back if a new one has its name in its folder's
  recreation. The code of a duplicate whose rival is another inventoried file lapses.
- An unfit FOLDER is refused before any code is looked at, even if it's named through a link.
- A duplicate's path in FOLDER is its rival's final path in the tree, with the usual spare name if
  that's taken. Folders are made there only as needed, silently, with mode 700. If a link or a file
  is where a folder is needed, the step fails, which a dry run doesn't foresee.
- A successful undo or dry run prints the summary even if both counts are 0. It lists the clashes by
  their final paths, in byte order, and the exit code is 0 however many there are.
