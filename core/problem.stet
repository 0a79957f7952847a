// Why a call was refused. A refused call changes nothing on the disk.
pub type Problem =
  | would_loop
  | missing
  | name_taken
  | not_a_folder
  | not_a_file
  | bad_path
  | disk_full
  | closed_handle

Problem is Shown {
  fn text(self) -> Text {
    match self {
      :would_loop => "that would put a folder inside itself"
      :missing => "no such file or folder"
      :name_taken => "that name is already taken"
      :not_a_folder => "not a folder"
      :not_a_file => "not a file"
      :bad_path => "the path is empty, or has to end in a name"
      :disk_full => "the disk is full"
      :closed_handle => "the handle has been closed"
    }
  }
}
