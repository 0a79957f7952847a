// A file system on a simulated disk, in which a folder can have several parents.

pub module

import ./core/disk

pub const block_size = disk.block_size
