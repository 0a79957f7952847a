// Moving a new version over the old one.

import multiparent { FileSystem }
import ./helpers { filler, names, names_of, text_of, with_folders, with_otters }

fn with_draft() -> FileSystem { with_otters("/draft", "hop") }

test "a file takes over a name in a shared folder, and keeps its id" {
  var fs = with_draft()
  draft = fs.info("/draft").id
  fs.move_over("/draft", "/cast/otter/walk")
  for each_fs in [FileSystem.mount(fs.image()), fs] {
    for walk in ["/cast/otter/walk", "/pilot/otter/walk", "/finale/otter/walk"] {
      expect text_of(each_fs, walk) == "hop" and each_fs.info(walk).id == draft
    }

    expect each_fs.info("/draft") fails :missing
    expect each_fs.free_blocks() == 54
  }
}

test "a replaced folder loses just the one name" {
  var fs = with_draft()
  fs.move_over("/redrawn", "/finale/otter")
  for each_fs in [FileSystem.mount(fs.image()), fs] {
    expect text_of(each_fs, "/finale/otter/walk") == "right"
    expect text_of(each_fs, "/pilot/otter/walk") == "left"
    expect each_fs.info("/cast/otter").links == 2
    expect names_of(each_fs.users("/cast/otter", "/")) == ["cast", "pilot"]
    expect names(each_fs, "/") == "cast draft finale pilot" and each_fs.free_blocks() == 53
  }
}

test "a replaced folder with no other name is thrown away" {
  var fs = with_draft()
  for episode in ["/pilot", "/finale"] { fs.unlink("{episode}/otter") }
  fs.move_over("/redrawn", "/cast/otter")
  usage = fs.usage("/")
  expect text_of(fs, "/cast/otter/walk") == "right"
  expect (usage.folders, usage.files, usage.bytes) == (5, 2, 8) and fs.free_blocks() == 55
}

test "a name goes if it's moved over another for the same thing, but not over itself" {
  var fs = with_draft()
  fs.move_over("/pilot/otter", "/finale/otter")
  expect names(fs, "/pilot") == "" and fs.info("/cast/otter").links == 2 and fs.free_blocks() == 53

  image = copy fs.image()
  fs.move_over("/draft", "/draft")
  fs.move_over("/cast", "/pilot/../cast")
  fs.move_over("/cast/otter/walk", "/finale/otter/walk")
  expect fs.image() == image and text_of(fs, "/cast/otter/walk") == "left"
}

test "a slip is refused, and changes nothing" {
  var fs = with_draft()
  image = copy fs.image()
  expect fs.move_over("/draft", "/pilot/otter") fails :not_a_file
  expect fs.move_over("/redrawn", "/draft") fails :not_a_folder
  expect fs.move_over("/gone", each("/draft", "/gone")) fails :missing
  expect fs.move_over("/draft", "/") fails :bad_path
  expect fs.move("/draft", "/cast/otter/walk") fails :name_taken
  expect fs.image() == image
}

test "a full disk lets a name be taken over" {
  var fs = with_draft()
  fs.write_file("/fill", filler(27_120))
  expect fs.free_blocks() == 0
  fs.move_over("/redrawn", "/finale/otter")
  expect fs.free_blocks() == 0
  fs.move_over("/draft", "/pilot/otter/walk")
  expect fs.free_blocks() == 1
  expect text_of(fs, "/cast/otter/walk") == "hop" and text_of(fs, "/finale/otter/walk") == "right"
}

test "the paths start from their bases, and a free name makes it an ordinary move" {
  var fs = with_draft()
  pilot = fs.open("/pilot")
  fs.move_over("draft", "notes", new_base: pilot)
  expect text_of(fs, "/pilot/notes") == "hop" and fs.free_blocks() == 53

  fs.move_over("notes", "otter/walk", pilot)
  expect text_of(fs, "/finale/otter/walk") == "hop"
  expect names(fs, "/pilot") == "otter" and fs.free_blocks() == 54
}

test "a loop is refused, whatever the name leads to" {
  var fs = with_draft()
  fs.make_folder("/cast/otter/poses")
  image = copy fs.image()
  expect fs.move_over("/pilot", "/finale/otter/" + each("poses", "walk", "new")) fails :would_loop
  expect fs.image() == image
}

test "a folder can replace the one that it's inside" {
  var fs = with_folders(["/otter", "/otter/takes", "/otter/takes/best"])
  fs.write_file("/otter/walk", "left")
  fs.write_file("/otter/takes/best/walk", "right")
  free = fs.free_blocks()
  fs.move_over("/otter/takes/best", "/otter")
  for each_fs in [FileSystem.mount(fs.image()), fs] {
    expect names(each_fs, "/otter") == "walk" and text_of(each_fs, "/otter/walk") == "right"
    expect each_fs.free_blocks() == free + 3
  }
}

test "a folder can replace one that it has inside" {
  var fs = with_folders(["/otter", "/redrawn"])
  fs.link("/otter", "/redrawn/before")
  (otter, free) = (fs.info("/otter").id, fs.free_blocks())
  fs.move_over("/redrawn", "/otter")
  expect fs.info("/otter/before").id == otter and fs.free_blocks() == free
}

test "a handle keeps the old version, and goes up the way that it came" {
  var fs = with_draft()
  walk = fs.open("/redrawn/walk")
  fs.move_over("/cast/otter", "/redrawn")
  expect text_of(fs, "/redrawn/walk") == "left" and fs.read(walk, 0, 9) == "right".bytes
  expect fs.free_blocks() == 53 and FileSystem.mount(fs.image()).free_blocks() == 55

  fs.up(walk)
  expect fs.route(walk) == "/redrawn" and fs.read_file("walk", walk) == "right".bytes
  fs.close(walk)
  expect fs.free_blocks() == 55
}

test "what's moved into a folder that only a handle keeps goes with it, unless it's linked back" {
  var fs = with_draft()
  pilot = fs.open("/pilot")
  fs.move_over("/redrawn", "/pilot")
  fs.write_file("notes", "", pilot)
  fs.move_over("/draft", "notes", new_base: pilot)
  is_linked_back = each(false, true)
  if is_linked_back { fs.link(".", "/old", pilot) }

  mounted = FileSystem.mount(fs.image())
  fs.close(pilot)
  for each_fs in [mounted, fs] {
    expect each_fs.usage("/").bytes == if is_linked_back { 12 } else { 9 }
    expect each_fs.free_blocks() == if is_linked_back { 53 } else { 55 }
  }
}

test "the root outlasts a name of its own that's taken over" {
  var fs = with_folders(["/attic", "/otter", "/pilot"])
  attic = fs.open("/attic")
  fs.unlink("/attic")
  fs.link("/", "top", attic)
  fs.move_over("/otter", "top", attic)
  expect names(fs, "/") == "pilot" and fs.list("top", attic).is_empty()
  fs.close(attic)
  expect fs.free_blocks() == 60
}
