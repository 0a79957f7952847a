# Notes

## Rules that must always hold
1. A link, a move or a move over is refused for looping exactly when it would put a folder inside itself.
2. Nothing is freed while it has a parent or is on a handle's route, and all its blocks come back once
   neither is so.
3. Going up retraces the route by which the handle arrived.
4. A size report counts exactly what its path leads to, each thing once, however many ways lead to it and
   whatever handles keep.
5. What I wrote is what I read, by any of its names, and after the disk is mounted again. No file can read
   what's left in a freed block.
6. A call that's refused, such as a write or a copy that doesn't fit, changes nothing. Only `loop_checks`
   goes up, if a link or a move was checked for a loop before it was refused.
7. Most new links need no walk through the folders, in a studio that uses its characters in many
   episodes, also when episodes are filed, drafted or copied, and across mounts.
8. A handle never reads, changes, moves or closes anything in a file system that didn't open it, and a call
   there changes nothing in the one that did.
9. Just after a name is made private, all that's under it reads as before and none of it is shared. So a
   write there shows nowhere outside, and a write outside doesn't show there.
10. Own and shared add up to the size report. Own is exactly what unlinking the name would free, with no
    handle on any of it.
11. Once `move_over` succeeds, the new name leads to the thing that was moved, and still does after a mount,
    unless it's in a folder that only a handle keeps.
12. Taking over a name needs no free block, so it's never refused for lack of room.
13. A path that ends in a slash never makes an unlink or a move over throw away what it names.

## Other rules

### Names and paths
- A name is any text without a "/", apart from "", "." and "..". It has no limit on its length, and
  names are compared and listed by their bytes.
- A folder may have several names in one parent.
- Names are counted in 32 bits, so one folder can hold, and one thing can have, about four billion.
- Two paths are the same name if they end in the same text in the same folder, by whatever routes.
- ".." at the root stays there, and ".." after a file goes to the folder that it was reached by.
- A thing may be moved over a folder that it's inside. It's kept, even if that folder is thrown away.

### Which fault is reported
- A loop is reported before a taken name, a full disk or a thing of the wrong kind. So moving a folder over
  a file that's inside it fails with `:would_loop`, and not with `:not_a_folder`.
- A `link` or a `move` to a name that's there fails with `:name_taken`, even if a name is moved onto itself.
- A slash at the end of `move_over`'s new path is reported after a fault in what's to be moved, and before
  a loop.
- `users` reports a fault in the thing's path before one in the folder's.
- A base or a new base that's closed, or is another file system's, is refused even if the path starts with
  "/". If a path is at fault too, that may be reported instead.

### Handles
- A route has the names as they were when the handle passed, so its text may no longer be a valid path.
- A folder that only a handle keeps can be read and changed like any other. The root may be linked into
  it, since that's no loop.
- Handles from different file systems are never equal.

### Room
- Each file and folder takes at least one block. A file has no holes, so a gap takes blocks too.
- Writing no bytes doesn't make a file longer.
- Removed names may take up to half of a folder's bytes, and until then only that folder reuses them.
- A name that fits is accepted, even on a disk with no free block. But a move to a new name in another
  folder needs room for that name before the old one is given up.
- Unlinking a name may give back more blocks than its own report has, if the folder that it was in shrinks.

### Sharing and counts
- A handle on a thing doesn't make it shared, and the root always is shared.
- A folder's private copy has the room that its removed names took, so it takes the same blocks.
- `loop_checks` counts the links and moves of folders since the disk was formatted or mounted. Making a name
  private adds nothing to it.
- An id says only whether two things are the same. Which id a new thing gets isn't promised, and neither is
  what a check for a loop costs.
