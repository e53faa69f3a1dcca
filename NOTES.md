# Notes

## Open questions
- The spec doesn't say who keeps a name when a recreated folder and the returning one both use it.
  Here the recreated folder's entry keeps it, and the returning one is put beside it.
- The spec doesn't say whether a rename is a drag. Here a rename within one folder isn't, and is
  never undone. An entry that was both moved and renamed is one move, and gets its old name back.

## Rules that must always hold
1. Undoing a drag never overwrites or deletes anyone's file, even if it's cut short.
2. Whatever someone put in a recreated folder stays there, under its own name.
3. A move that I didn't approve is never undone.
4. A folder that moved whole is reported as one move.
5. What I approve goes back, with the files that were added or edited since.
6. Looking changes nothing: neither a report nor a dry run touches the tree.
