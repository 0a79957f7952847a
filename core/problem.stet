// Why a call was refused. A refused call changes nothing on the disk.
pub type Problem = missing | name_taken | not_a_folder | not_a_file | bad_path | disk_full

Problem is Shown {
  fn text(self) -> Text {
    match self {
      :missing => "no such file or folder"
      :name_taken => "that name is already taken"
      :not_a_folder => "not a folder"
      :not_a_file => "not a file"
      :bad_path => "the path is empty, or has to end in a name"
      :disk_full => "the disk is full"
    }
  }
}
