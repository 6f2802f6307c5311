// Writes the output folder. It's replaced in one step, so that no job of an earlier plan is left
// behind, and a run that's cut short leaves the earlier plan whole.
//
// The library's `file_trees.save_tree_with` does the replacing, and this module assumes that:
// - It builds the new folder inside a hidden folder, .partial-tree-of-NAME, which is beside the old
//   one and shut to other users. When our closure starts, the new folder is empty, and is the only
//   folder there. It's built somewhere else if NAME is over 238 bytes, or if a killed save's hidden
//   folder has been opened to other users.
// - Once our closure has started, no other run can replace the old folder.
// - It gives the new folder the old one's mode, less the umask, but its parent's access lists. It
//   keeps the mode and the lists that our closure sets.
// - It fails with `denied` if the old folder is read-only, is another user's, or gives rights to a
//   group that a new folder wouldn't get.
// - When it fails, it removes the hidden folder, unless the new folder is read-only or it couldn't
//   open the hidden one. Either leftover would stop later runs.
part hidden_folder

import error
import file_details
import file_trees { TreeWriter }
import io
import system { Disk, FsError, OpenFile }
import unix { Access, FileControl, FileInfo, Process }
import ./access_lists { NotCarriedOver, has_lists }
import ./plan_files { File }
import ./replaceable { check_replaceable, holds_file }

pub data HoldsMatrix {}

// The save was denied, the folder has an access list, and its owner or group isn't what a new
// folder would get.
pub data WrongOwnerOrGroup { denial: error.Error }

// `confirm` can still stop the save. No other run can replace the folder once it's been called.
pub fn save<E>(folder: Path, files: [File], matrix_file: Path, confirm: fn() fails E) {
  // A folder is only replaced once it has been checked, and no other call changes a file.
  claim before file_trees.save_tree_with(target, _, _) { check_replaceable(target) returned _ }
  claim before file_trees.save_tree_with(target, _, _) {
    holds_file(target, matrix_file) returned false
  }

  claim never uses files except [
    files.read,
    file_trees.save_tree_with,
    fill_new_folder,
    make_trial_file,
    remove_empty_hidden_folder,
  ]

  if holds_file(folder, matrix_file) { fail HoldsMatrix {} }
  check_replaceable(folder)
  replace_folder(folder, tree => {
    confirm()
    fill_new_folder(edit tree, folder, files)
  })
}

// Calls the library. After a denial, it clears up and looks for the cause.
fn replace_folder<E>(folder: Path, fill: fn(edit TreeWriter) fails E | error.Error) {
  options = system.TreeOptions {
    max_total_bytes: Size.largest(),
    max_entries: Size.largest(),
    mode: 0o666,
    replace_target: true,
  }

  file_trees.save_tree_with(folder, options, fill) catch error.Error(e) {
    if e.cause is not :denied { fail e }
    remove_empty_hidden_folder(folder)
    if probe_for_wrong_owner_or_group(folder) { fail WrongOwnerOrGroup { denial: e } }
    fail e
  }
}

// Adds the files to the new folder. Where an access list is involved, it also gives that folder the
// old one's permissions, before anyone else can reach it. The steps have to come in this order.
fn fill_new_folder(edit tree: TreeWriter, folder: Path, files: [File]) {
  // It adds the files, sets permissions, and makes and removes one empty file. It changes nothing
  // else.
  claim never uses files except [
    files.read,
    TreeWriter.add_file,
    Disk.open,
    Disk.open_to_change,
    FileControl.set_attribute,
    file_details.set_metadata,
    make_trial_file,
  ]

  if not io.exists(folder) { return add_files(edit tree, files) }
  replaced = io.Folder.open_to_read(folder)

  // 1. The new folder is known by being empty, so it has to be found first.
  new = new_folder_needing_lists(folder, replaced.handle) else return add_files(edit tree, files)

  // 2. Files take their lists from the default list as they're made.
  access_lists.copy_default_list(replaced.handle, new)
  add_files(edit tree, files)

  // 3. The library would refuse a read-only folder too, but by then the new one would be read-only,
  // and couldn't be removed. The mode is read this late in case it has changed during the run.
  metadata = file_details.metadata_of(replaced)
  refuse_if_read_only(folder, metadata.mode)

  // 4. These come last, since they can clear the bit that gives new files the folder's group.
  access_lists.copy_own_list(replaced.handle, new)
  file_details.set_metadata(new, mode: metadata.mode, group: metadata.group) catch _ {
    fail NotCarriedOver {}
  }
}

fn add_files(edit tree: TreeWriter, files: [File]) {
  for file in files { tree.add_file(file.name, fill: add => add(file.contents)) }
}

// The new folder, unless neither it nor the old one has a list.
fn new_folder_needing_lists(folder: Path, replaced: OpenFile) -> OpenFile? {
  new = find_new_folder(folder) else {
    if has_lists(replaced) or has_lists(make_trial_file(folder)) { fail NotCarriedOver {} }
    return none
  }

  if has_lists(replaced) or has_lists(new) { new } else { none }
}

// The folder is this user's own. Whether its mode binds them is for the system to say: it doesn't
// bind root, unless root has given up its privileges.
fn refuse_if_read_only(folder: Path, mode: Int) {
  if mode & 0o700 == 0o700 { return }
  if Access.all.any(access => FileInfo.check_access(folder, access) is not :done) {
    fail FsError.denied
  }
}

// Whether the folder has a list, and its owner or group isn't what a new folder would get. It may
// make a trial file to see. It's only for a message, so it's false where that can't be found out.
fn probe_for_wrong_owner_or_group(folder: Path) -> Bool {
  {
    replaced = io.Folder.open_to_read(folder)
    metadata = file_details.metadata_of(replaced)
    has_lists(replaced.handle)
      and (metadata.user != Process.user()
        or metadata.group != file_details.metadata_of(make_trial_file(folder)).group)
  } catch _ {
    false
  }
}

// Makes an empty file beside the folder, and removes it again. It's still open, and shows which
// list and group the parent passes on, since the limits don't let this program read the parent's
// own.
fn make_trial_file(folder: Path) -> OpenFile {
  parent = parent_of(folder)
  trial = match Disk.draft(parent, name_of(folder), :nothing, 0o600) {
    :ok(trial) => trial
    :failed(reason) => fail reason
  }

  if Disk.unlink(trial) is :failed(reason) { fail reason }
  trial
}

fn parent_of(folder: Path) -> OpenFile {
  match Disk.open_to_change(:path(folder)) {
    :ok(parent) => parent
    :failed(reason) => fail reason
  }
}

fn name_of(folder: Path) -> List<u8> {
  name = folder.name() else fail FsError.invalid
  copy name.bytes
}
