# Reviews

## 2027-01-09, at fb98328

One bug was found, and it's in what links cost. No call gave a wrong answer or lost data against the rules.

### Bug: every link needs a walk, once episodes are also filed by season

```stet
var fs = FileSystem.format(blocks: 200_000)
for top in ["/cast", "/seasons", "/episodes"] { fs.make_folder(top) }
for c in 0..5 {
  fs.make_folder("/cast/{c}")
  for pose in 0..50 { fs.make_folder("/cast/{c}/{pose}") }
}

for e in 0..1000 {
  fs.make_folder("/episodes/{e}")
  if e % 6 == 0 { fs.make_folder("/seasons/{e / 6}") }
  fs.link("/episodes/{e}", "/seasons/{e / 6}/{e}")
  for c in 0..5 { fs.link("/cast/{c}", "/episodes/{e}/{c}") }
}

Console.print("{fs.loop_checks()}")
```

**The right answer** is that few of the 6,000 checks search, since each character is in 1,000 episodes.
SPEC.md says that "most new links should need no tree walk", and rule 7 in NOTES.md and README.md promise
that for just such a studio. The owner's one exception is a character's first link.

**What it did:** `checks: 6000, searches: 6000, links_followed: 250000, folders_reordered: 256000`. Every
link of a character walks all of its folders, in the thousandth episode as in the first.

- With no links into seasons, or with /episodes made before /seasons, there are no searches at all.
- With 900 poses and 10,000 episodes, all 60,000 checks search, and follow 45 million links. That takes
  1.2 s, against 0.04 s with no links into seasons.
- With 7 characters every check still searches, and with 10 about a fifth do.
- Drafting a scene does the same, with no seasons. Make /cast, /episodes and /drafts in that order, and the
  same cast. For each episode, make /drafts/scene, move it into the episode, and link the five characters
  into it. Again all 6,000 checks search. If /drafts is made first, 5 do.

### For the owner to decide

README.md or NOTES.md allows each of these, and each could hurt a user. The first four start from the disk
of the ticket for `move_over`, where /pilot and /finale share /cast/otter.

1. **A trailing slash can wipe out an episode.** `move_over("/redrawn", "/pilot/")` reads like "into the
   pilot", but it replaces the pilot, and throws away all that only the pilot held. Should it be refused?
2. **Work that's saved through a handle on a replaced folder is lost.** Open /pilot, and move /redrawn over
   /pilot. Then write "notes" and move /draft over it, with the handle as that name's base. Both succeed,
   but after a mount or a `close` the draft is nowhere. The ticket's "still does after a mount" has no such
   exception. Should a move into a folder that only a handle keeps be refused?
3. **A handle from before `make_private` writes to the other episodes.** Open /pilot/otter/walk, make /pilot
   private, and write through the handle. The finale changes and the pilot doesn't, though `route` still
   says /pilot/otter/walk.
4. **`make_private("/finale/otter/walk")` succeeds and parts nothing.** A write there still changes the pilot.
5. **A replaced file stays in the image.** Its text is still there after `move_over` and a mount, so an image
   that's sent out can give away an old script.

Two more were seen again, and the owner has already accepted them. One zeroed byte made `mount` drop /cast
without a word. Saving a new version of each of 100,000 files in one folder took 13 s with one block free,
against 0.12 s with room.

### What else was tried

- About 6 million random changes, compared with a model written for this review, on disks of 5 to 6,000
  blocks. They had odd and block-sized names, handles on removed folders, full disks and mounts, and
  290,000 were moves over a taken name.
- 600,000 images with a changed byte or two, or cut short. Each was refused, or mounted and could be used.
- Odd paths in `move` and `move_over`, offsets of 2^56, a disk of 3 blocks, a disk stored in another, and a
  file of over 4 GiB through a mount. The largest `format`, which is 2 TiB in memory, stops as out of memory.
- Other orders of making, moving and casting episodes, to compare how many links search.
