# Notes

## Open questions
- **Does a handle keep the folders on its route alive?** SPEC.md says that going up retraces the
  route, and doesn't say what happens once a folder on that route is moved or removed. Here the
  handle holds every folder on its route, so going up always works. The price is that a removed
  episode keeps its blocks while a handle that came through it is open.
- **May the last name of a folder that isn't empty be removed?** Here it may, since SPEC.md frees a
  folder when its last parent and handle are gone. Whatever only that folder held goes with it.

## Rules that must always hold
1. A link or a move is refused for looping exactly when it would put a folder inside itself.
2. Nothing is freed while it has a parent or a handle, and all its blocks come back once it has
   neither.
3. Going up retraces the route by which the handle arrived.
4. A size report counts each file and folder once, however many ways lead to it.
5. What I wrote is what I read, by any of its names, and after the disk is mounted again.
6. A call that's refused changes nothing on the disk.
7. Most new links need no walk through the folders.
