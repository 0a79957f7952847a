# Reviews

## 2027-01-09, at fb98328

One bug was found, and it's in what links cost. No call gave a wrong answer or lost data against the rules.

### Bug: every link needs a walk, once episodes are also filed by season

```stet
var fs = FileSystem.format(blocks: 200_000)
for top in ["/cast", "/seasons", "/episodes"] { fs.make_folder(top) }
for c in 0..5 {
  fs.make_folder("/cast/{c}")
  for pose in 0..50 { fs.make_folder("/cast/{c}/{pose}") }
}

for e in 0..1000 {
  fs.make_folder("/episodes/{e}")
  if e % 6 == 0 { fs.make_folder("/seasons/{e / 6}") }
  fs.link("/episodes/{e}", "/seasons/{e / 6}/{e}")
  for c in 0..5 { fs.link("/cast/{c}", "/episodes/{e}/{c}") }
}

Console.print("{fs.loop_checks()}")
```

**The right answer** is that few of the 6,000 checks search, since each character is in 1,000 episodes.
SPEC.md says that "most new links should need no tree walk", and rule 7 in NOTES.md and README.md promise
that for just such a studio. The owner's one exception is a character's first link.

**What it did:** `checks: 6000, searches: 6000, links_followed: 250000, folders_reordered: 256000`. Every
link of a character walks all of its folders, in the thousandth episode as in the first.

- With no links into seasons, or with /episodes made before /seasons, there are no searches at all.
- With 900 poses and 10,000 episodes, all 60,000 checks search, and follow 45 million links. That takes
  1.2 s, against 0.04 s with no links into seasons.
- With 7 characters every check still searches, and with 10 about a fifth do.
- Drafting a scene does the same, with no seasons. Make /cast, /episodes and /drafts in that order, and the
  same cast. For each episode, make /drafts/scene, move it into the episode, and link the five characters
  into it. Again all 6,000 checks search. If /drafts is made first, 5 do.

### For the owner to decide

README.md or NOTES.md allows each of these, and each could hurt a user. The first four start from the disk
of the ticket for `move_over`, where /pilot and /finale share /cast/otter.

1. **A trailing slash can wipe out an episode.** `move_over("/redrawn", "/pilot/")` reads like "into the
   pilot", but it replaces the pilot, and throws away all that only the pilot held. Should it be refused?
2. **Work that's saved through a handle on a replaced folder is lost.** Open /pilot, and move /redrawn over
   /pilot. Then write "notes" and move /draft over it, with the handle as that name's base. Both succeed,
   but after a mount or a `close` the draft is nowhere. The ticket's "still does after a mount" has no such
   exception. Should a move into a folder that only a handle keeps be refused?
3. **A handle from before `make_private` writes to the other episodes.** Open /pilot/otter/walk, make /pilot
   private, and write through the handle. The finale changes and the pilot doesn't, though `route` still
   says /pilot/otter/walk.
4. **`make_private("/finale/otter/walk")` succeeds and parts nothing.** A write there still changes the pilot.
5. **A replaced file stays in the image.** Its text is still there after `move_over` and a mount, so an image
   that's sent out can give away an old script.

Two more were seen again, and the owner has already accepted them. One zeroed byte made `mount` drop /cast
without a word. Saving a new version of each of 100,000 files in one folder took 13 s with one block free,
against 0.12 s with room.

### What else was tried

- About 6 million random changes, compared with a model written for this review, on disks of 5 to 6,000
  blocks. They had odd and block-sized names, handles on removed folders, full disks and mounts, and
  290,000 were moves over a taken name.
- 600,000 images with a changed byte or two, or cut short. Each was refused, or mounted and could be used.
- Odd paths in `move` and `move_over`, offsets of 2^56, a disk of 3 blocks, a disk stored in another, and a
  file of over 4 GiB through a mount. The largest `format`, which is 2 TiB in memory, stops as out of memory.
- Other orders of making, moving and casting episodes, to compare how many links search.

## 2027-01-09, at 3bc8785

This review looked where the last one didn't: work that spans many mounts, long runs and large disks. It found
one small bug, again in how many links search. No call gave a wrong answer, lost data against the rules or
panicked. The last review's bug is still there, since no code has changed.

### Bug: every link of a large character searches, if episodes are copied from a template

The studio saves its disk, and mounts it again for each episode.

```stet
var fs = FileSystem.format(blocks: 8192)
for top in ["/template", "/otter", "/episodes"] { fs.make_folder(top) }
for scene in 0..3 { fs.make_folder("/template/{scene}") }
for frame in 0..2000 { fs.write_file("/otter/{frame}", "x") }

var searches = 0
for e in 0..200 {
  fs = FileSystem.mount(fs.image())
  fs.link("/template", "/episodes/{e}")
  fs.make_private("/episodes/{e}")
  for scene in 0..3 { fs.link("/otter", "/episodes/{e}/{scene}/otter") }
  searches += fs.loop_checks().searches
}

Console.print("{searches}")
```

**The right answer** is a few, since the otter is in 200 episodes. SPEC.md says that "most new links should
need no tree walk", and rule 7 in NOTES.md promises that for such a studio, apart from a character's first link.

**What it did:** it printed 600, of 800 links. Every link of the otter searches, in the last episode as in
the first, and together they follow 301,600 links. That takes only 2.5 ms, so the rule is broken but nobody waits.

- Without the mounts, 16 search. With 1,000 frames, 1 does, and none do if the template is made after the otter.
- With more characters it's one search for each scene: 600 of 1,400 links with two, and of 3,200 with five.
- With 20,000 frames and no mounts, 256 search.
- Unlike the last review's input, this has no seasons and no moves, so try both on any fix.

### For the owner to decide

The package's documents allow each of these, and each could hurt a user.

1. **An empty name removes the whole folder.** `unlink("/pilot/{name}")` with an empty `name` succeeds, and
   throws away the pilot with all that only it held. Should a trailing slash be refused here too?
2. **One forgotten handle slows every report of the whole disk.** Open /walk, and move a new version over it.
   Writing 100,000 files, with `usage("/")` after each, then takes 14 s, against 0.04 s without the handle.
3. **Saving twice brings back the first version's `info`.** On a new disk, save "left", "hop!" and "skip" as
   /walk, each by `write_file` and `move_over`. The ids are 4, 3 and 4, so a caller that watches `info` for a
   new version can miss one.
4. **Checks for loops can get slower with use, on a disk that doesn't grow.** Give /a and /b 100,000 files each.
   Move each into the other and back, 25,000 times. That takes 6.5 s and follows 3 billion links, and with
   twice the files and rounds it takes 28 s. By `link` and `unlink` it takes 0.02 s, but 3.3 s if each round
   also saves a file in / by `move_over`. It isn't counted as a bug, since 1,000 rounds take only 13 ms, and
   no likelier work showed it.

### What else was tried

- 1,500 studios with random habits: templates, redrawn characters, props, private copies and mounts.
- Twenty kinds of long work, each timed at two sizes, such as appending, renumbering frames, copies of copies,
  chains of episodes and 100,000 open handles. Only items 2 and 4 grew with the square of the size.
- 2 million rounds of random calls on names that were chosen to collide in the table, compared with a map,
  through mounts and private copies. Also size reports and mounts on a disk of 300,000 episodes.
- 100,000 half-saved images, each mixed from the blocks of two states of a disk. Each was refused, or could be
  used, mounted again and emptied with no block lost. Two thirds mounted, as they may with no checksums.
- Eight tasks that save one file while they hold its old versions, and writing part of a disk's image into itself.
- The package in another program, as a development build, a plain build, a release and JavaScript.
