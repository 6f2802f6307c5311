// Writes the output folder. It's replaced in one step, so that no job of an earlier plan is left
// behind, and a run that's cut short leaves the earlier plan whole.
import error
import file_trees
import system
import ./access_lists
import ./plan_files { File }
import ./replaceable { check_replaceable, holds_file }

pub data HoldsMatrix {}

// `confirm` can still stop the save. No other run can replace the folder once it's been called.
pub fn save<E>(folder: Path, files: [File], matrix_file: Path, confirm: fn() fails E) {
  // A folder is only replaced once it has been checked, and no other call changes a file.
  claim before file_trees.save_tree_with(target, _, _) { check_replaceable(target) returned _ }
  claim before file_trees.save_tree_with(target, _, _) {
    holds_file(target, matrix_file) returned false
  }

  claim never uses files except [
    files.read,
    file_trees.save_tree_with,
    file_trees.TreeWriter.add_file,
    access_lists.carry_over,
    access_lists.remove_empty_stage,
  ]

  if holds_file(folder, matrix_file) { fail HoldsMatrix {} }
  check_replaceable(folder)
  options = system.TreeOptions {
    max_total_bytes: Size.largest(),
    max_entries: Size.largest(),
    mode: 0o666,
    replace_target: true,
  }

  file_trees.save_tree_with(folder, options, tree => {
    confirm()
    access_lists.carry_over(folder, () => {
      for file in files { tree.add_file(file.name, fill: add => add(file.contents)) }
    })
  }) catch error.Error(e) {
    if e.cause is :denied { access_lists.remove_empty_stage(folder) }
    fail e
  }
}
