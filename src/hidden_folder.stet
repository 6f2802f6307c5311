// Reaches into the hidden folder where the library builds the new one. The top of output.stet says
// what this assumes of the library.
part of output

// It's none if the new folder is being built somewhere else.
fn find_new_folder(folder: Path) -> OpenFile? {
  hidden = try open_in(parent_of(folder), hidden_name(name_of(folder)))
  :ok(entries) = FileInfo.read_folder(hidden) else return none
  [entry] = entries.filter(entry => entry.kind is :folder) else return none
  new = try open_in(hidden, entry.name)
  if FileInfo.read_folder(new) is :ok([]) { new } else { none }
}

// If the parent's default list doesn't let an owner read, the library is denied when it opens the
// hidden folder that it has just made, and leaves it there.
fn remove_empty_hidden_folder(folder: Path) {
  claim never uses files except [Disk.open_to_change, FileControl.remove_folder_in]

  // There's usually none to remove, and the save's own failure is the one to report.
  name = folder.name() else return
  :ok(parent) = Disk.open_to_change(:path(folder)) else return
  _ = FileControl.remove_folder_in(parent, hidden_name(name.bytes))
}

fn hidden_name(name: [u8]) -> List<u8> { concat([".partial-tree-of-", name]) }

fn open_in(folder: OpenFile, name: [u8]) -> OpenFile? {
  :ok(opened) = Disk.open(folder.entry(name), :manage, :private) else return none
  opened
}
