import multiparent { FileSystem }

// Makes a disk with these folders, in this order.
pub fn with_folders(paths: [Str], blocks: multiparent.BlockCount = 64) -> FileSystem {
  var fs = FileSystem.format(blocks)
  for path in paths { fs.make_folder(path) }
  fs
}

pub fn names(fs: FileSystem, path: Str) -> Text { fs.list(path).map(entry => entry.name).join(" ") }

pub fn text_of(fs: FileSystem, path: Str) -> Text { fs.read_file(path).utf8_lossy() }

pub fn filler(size: Size) -> List<u8> { List.filled(size, u8('x')) }
