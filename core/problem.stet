// Why a call was refused. A refused call changes nothing on the disk.
pub type Problem =
  | would_loop
  | missing
  | name_taken
  | not_a_folder
  | not_a_file
  | bad_path
  | disk_full
  | closed_handle

Problem is Shown {
  fn text(self) -> Text {
    match self {
      :would_loop => "that would put a folder inside itself"
      :missing => "no such file or folder"
      :name_taken => "that name is already taken"
      :not_a_folder => "not a folder"
      :not_a_file => "not a file"
      :bad_path => "the path is empty, or has to end in a name"
      :disk_full => "the disk is full"
      :closed_handle => "the handle is closed or belongs to another file system"
    }
  }
}

// Why a disk's bytes couldn't be mounted. The number is the head block of the file or folder at
// fault.
pub type Damage = not_a_disk | wrong_size | bad_chain(u32) | bad_folder(u32) | bad_order(u32)

Damage is Shown {
  fn text(self) -> Text {
    match self {
      :not_a_disk => "these bytes aren't a multiparent disk"
      :wrong_size => "the disk isn't the size that it was formatted with"
      :bad_chain(head) => "the chain of blocks that starts at block {head} is damaged"
      :bad_folder(head) => "the folder at block {head} is damaged"
      :bad_order(head) => "the folder at block {head} is out of order, or is inside itself"
    }
  }
}
