# Notes

## Open questions
- Should moving a missing thing over "/pilot/" fail with `:bad_path`, as it does over "/pilot/."? The ticket
  says that the two are refused alike, "whatever is or isn't there", but its first case has `:missing`. The
  program follows the case.

## Rules that must always hold
1. A link or a move is refused for looping exactly when it would put a folder inside itself.
2. Nothing is freed while it has a parent or a handle, and all its blocks come back once it has
   neither.
3. Going up retraces the route by which the handle arrived.
4. A size report counts each file and folder once, however many ways lead to it.
5. What I wrote is what I read, by any of its names, and after the disk is mounted again.
6. A call that's refused changes nothing, in this file system or in one whose handle it was given. Only
   `loop_checks` goes up, if a link or a move was checked for a loop before it was refused.
7. Most new links need no walk through the folders, in a studio that uses its characters in many
   episodes, also when episodes are filed, drafted or copied, and across mounts.
8. A handle never reads, changes, moves or closes anything in a file system that didn't open it.
9. Just after a name is made private, all that's under it reads as before and none of it is shared. So a
   write there shows nowhere outside, and a write outside doesn't show there.
10. Own and shared add up to the size report. Own is exactly what unlinking the name would free, with no
    handle on any of it.
11. A copy that doesn't fit changes nothing.
12. Once `move_over` succeeds, the new name leads to the thing that was moved, and still does after a mount,
    unless it's in a folder that only a handle keeps.
13. Taking over a name needs no free block, so it's never refused for lack of room.
14. A path that ends in a slash never makes an unlink or a move over throw away what it names.
15. A report of the whole disk counts exactly what the root leads to, each thing once, whatever handles keep.

## Other rules
- A full disk may be slow. A name that fits is accepted, even if its whole folder has to be written again.
- There are no checksums. Whoever stores an image guards it against damage.
- A handle keeps every folder on its route alive, even one that has been removed, so going up always works.
- The last name of a folder that isn't empty may be removed, and all that only it held goes with it.
- A loop is reported before a taken name or a full disk.
- `link` and `move` never replace anything. Even a `move` of a name onto itself fails with `:name_taken`.
- A folder may have several names in one parent.
- A name is any text without a "/", apart from "", "." and "..". It has no limit on its length, and
  names are compared and listed by their bytes.
- A slash at the end of `move_over`'s new path is reported before a loop, but after a fault in what's to be
  moved.
- ".." at the root stays there, and ".." after a file goes to the folder that it was reached by.
- A route has the names as they were when the handle passed, so its text may no longer be a valid path.
- A folder that only a handle keeps can still be read, changed and linked back. The root may be linked
  into such a folder, since that's no loop.
- Mounting frees what only handles kept.
- Another file system's handle is refused just as a closed one is, whether or not that file system still
  exists. As a base or a new base, it's refused even if the path starts with "/". If a path is at fault
  too, that may be reported instead.
- Handles from different file systems are never equal.
- No file can read what's left in a freed block.
- An id says only whether two things are the same. Which id a new thing gets isn't promised, and
  neither is what a check for a loop costs.
- Names are counted in 32 bits, so one folder can hold, and one thing can have, about four billion.
- Each file and folder takes at least one block. A file has no holes, so a gap takes blocks too.
- A write that doesn't fit writes nothing. Writing no bytes doesn't make a file longer.
- Removed names may take up to half of a folder's bytes, and until then only that folder reuses them.
- A move to a new name in another folder needs room for that name before the old one is given up.
- A thing's users in a folder are the names there that lead to it, or to a folder that has it inside. A
  fault in the thing's path is reported before one in the folder's.
- A thing at or under a name is shared if it can also be reached without that name, from the root or from
  a folder that only a handle keeps. A handle on it doesn't make it shared, and the root always is.
- Unlinking a name may give back more blocks than its own report has, if the folder that it was in shrinks.
- Making a name private copies each shared thing once, and frees nothing. Own things and the originals
  keep their ids, and handles keep their things and their routes.
- The copies take exactly the shared report's blocks, since a folder's copy has the room that its removed
  names took. If nothing is shared, the image stays the same.
- Making a name private checks for no loops, so `loop_checks` stays as it is.
- `move_over` is a move for rules 1 and 6. So a folder over a file that's inside it fails with
  `:would_loop`, and not with `:not_a_folder`.
- What `move_over` replaces is freed as if that name had been unlinked. By rule 2, it stays while it's on a
  handle's route.
- A thing may be moved over a folder that it's inside. It's kept, even if that folder is thrown away.
- Two paths are the same name if they end in the same text in the same folder, by whatever routes.
- A name in a folder that only a handle keeps can be taken over too.
