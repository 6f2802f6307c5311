// Carries a folder's POSIX access lists over to the one that's being built to replace it. Left to
// itself, the new folder would get the old one's mode, but its parent's lists.
import file_details
import io
import system { Disk, FsError, OpenFile }
import unix { Access, FileControl, FileInfo, Process }

// The new folder might let in someone whom the old one shuts out.
pub data NotCarriedOver {}

const own_list = "system.posix_acl_access"
const default_list = "system.posix_acl_default"  // what new files in a folder start with

// Just a version number. Setting it removes a list.
const no_list: List<u8> = [2, 0, 0, 0]

// Call it first thing in `file_trees.save_tree_with`, and add the files in `fill`. The new folder
// then has its lists before anyone else can reach it.
pub fn carry_over<E>(folder: Path, fill: fn() fails E) {
  // It sets permissions, and makes and removes one empty file. It changes nothing else.
  claim never uses files except [
    fill,
    files.read,
    Disk.open,
    Disk.open_to_change,
    FileControl.set_attribute,
    file_details.set_metadata,
    trial_beside,
  ]

  if not io.exists(folder) { return fill() }
  replaced = io.Folder.open_to_read(folder)
  new = folder_needing_lists(folder, replaced.handle) else return fill()
  copy_list(default_list, replaced.handle, new)
  fill()

  // A read-only folder can't be replaced. If the new one got its mode first, the save couldn't
  // empty that one to remove it, and nor could any later save.
  metadata = file_details.metadata_of(replaced)
  if holds_back_this_user(metadata.mode, folder) { fail FsError.denied }

  // These come last, since they can clear the bit that gives new files the folder's group.
  copy_list(own_list, replaced.handle, new)
  file_details.set_metadata(new, mode: metadata.mode, group: metadata.group) catch _ {
    fail NotCarriedOver {}
  }
}

// Call it when a save is denied. If the parent's default list doesn't let an owner read, the save
// can't open the private folder that it has just made. It leaves it, and later saves find it busy.
pub fn remove_empty_stage(folder: Path) {
  claim never uses files except [Disk.open_to_change, FileControl.remove_folder_in]

  // There's usually none to remove, and the save's own failure is the one to report.
  name = folder.name() else return
  :ok(parent) = Disk.open_to_change(:path(folder)) else return
  _ = FileControl.remove_folder_in(parent, stage_name(name.bytes))
}

// The folder has a list, and its owner or group isn't what a new folder would get. It's only for a
// message, so it's false where that can't be found out.
pub fn need_other_owner_or_group(folder: Path) -> Bool {
  {
    replaced = io.Folder.open_to_read(folder)
    metadata = file_details.metadata_of(replaced)
    has_lists(replaced.handle)
      and (metadata.user != Process.user()
        or metadata.group != file_details.metadata_of(trial_beside(folder)).group)
  } catch _ {
    false
  }
}

// The folder is this user's own. Whether its mode binds them is for the system to say: it doesn't
// bind root, unless root has given up its privileges.
fn holds_back_this_user(mode: Int, folder: Path) -> Bool {
  mode & 0o700 != 0o700
    and Access.all.any(access => FileInfo.check_access(folder, access) is not :done)
}

// The new folder, unless neither it nor the old one has a list.
fn folder_needing_lists(folder: Path, replaced: OpenFile) -> OpenFile? {
  new = find_new_folder(parent_of(folder), name_of(folder)) else {
    if has_lists(replaced) or has_lists(trial_beside(folder)) { fail NotCarriedOver {} }
    return none
  }

  if has_lists(replaced) or has_lists(new) { new } else { none }
}

// A save builds it in a private folder, as the only folder there. It's somewhere else if the name
// is too long for that, or if a killed save's leftovers have been opened to other users.
fn find_new_folder(parent: OpenFile, name: [u8]) -> OpenFile? {
  stage = try open_in(parent, stage_name(name))
  :ok(entries) = FileInfo.read_folder(stage) else return none
  [entry] = entries.filter(entry => entry.kind is :folder) else return none
  new = try open_in(stage, entry.name)
  if FileInfo.read_folder(new) is :ok([]) { new } else { none }
}

fn stage_name(name: [u8]) -> List<u8> { concat([".partial-tree-of-", name]) }

fn open_in(folder: OpenFile, name: [u8]) -> OpenFile? {
  :ok(opened) = Disk.open(folder.entry(name), :manage, :private) else return none
  opened
}

// An empty file that's been made there and removed again. It shows which list and group the parent
// passes on, since the limits don't let this program read the parent's own.
fn trial_beside(folder: Path) -> OpenFile {
  parent = parent_of(folder)
  trial = match Disk.draft(parent, name_of(folder), :nothing, 0o600) {
    :ok(trial) => trial
    :failed(reason) => fail reason
  }

  if Disk.unlink(trial) is :failed(reason) { fail reason }
  trial
}

fn parent_of(folder: Path) -> OpenFile {
  match Disk.open_to_change(:path(folder)) {
    :ok(parent) => parent
    :failed(reason) => fail reason
  }
}

fn name_of(folder: Path) -> List<u8> {
  name = folder.name() else fail FsError.invalid
  copy name.bytes
}

fn has_lists(file: OpenFile) -> Bool {
  read_list(own_list, file) is not none or read_list(default_list, file) is not none
}

fn copy_list(list: Str, from: OpenFile, to: OpenFile) {
  :done = FileControl.set_attribute(to, list, read_list(list, from) else no_list)
    else fail NotCarriedOver {}
}

fn read_list(list: Str, file: OpenFile) -> List<u8>? {
  match FileInfo.get_attribute(file, list) {
    :ok(entries) => entries
    :failed(:missing | :unsupported) => none
    :failed(reason) => fail reason
  }
}
