import codec
import multiparent { FileSystem, Info, Usage }
import ./helpers { names, text_of }

// A disk of 16 blocks that the package wrote before it was tuned. The rest of its bytes are zeros.
// It has a removed name, a repaired order, and a file whose five blocks are out of order.
const written: List<(Int, Text)> = [
  (0, "6d756c7469706172656e74206673203110"),
  (520, "ffffffffffffffffffffffffffffffff0900000006000000ffffffff0a0000000b000000ffffffff"),
  (1024, "1e0000000000000000000000000000200300000070696c6f742f0400000066696e616c652f000000"),
  (1064, "00676f6e652f"),
  (1536, "0a000000000000000000000000000030050000006f747465722f"),
  (2048, "3700000000000000000000000000002808000000612073637269707420776974682061206c6f6e67"),
  (2088, "206e616d652f0500000068c3a9726f732f03000000666c6173686261636b2f"),
  (2560, "090000000000000000000000000000380700000077616c6b2f"),
  (3584, "390800000000000000000000000000006c656674"),
  (4096, "0700000000000000000000000000000074686520656e64"),
  (5700, "7269676874"),
]

test "a disk from before the package was tuned still opens" {
  var image = List.filled(16 * 512, u8(0))
  for (offset, hex) in written {
    bytes = codec.from_hex(hex) else panic("it's hex")
    image[offset..offset + bytes.size].copy_from(bytes)
  }

  var fs = FileSystem.mount(image)
  expect names(fs, "/finale") == "a script with a long name flashback héros"
  expect text_of(fs, "/finale/héros/walk") == "left" + "\u{0}".repeat(2096) + "right"
  expect fs.usage("/finale") == Usage { folders: 3, files: 2, bytes: 2112, blocks: 9 }
  expect fs.info("/pilot/otter") == Info { kind: :folder, id: 5, links: 2, size: 1 }
  expect fs.link("/finale", "/pilot/finale") fails :would_loop
  expect fs.free_blocks() == 4

  fs.unlink("/finale")
  expect names(fs, "/") == "pilot" and fs.free_blocks() == 6
}
