// Reads POSIX access lists, and copies them from one open folder to another.
import system { OpenFile }
import unix { FileControl, FileInfo }

// The new folder might let in someone whom the old one shuts out.
pub data NotCarriedOver {}

const own_list = "system.posix_acl_access"
const default_list = "system.posix_acl_default"  // what new files in a folder start with

// Just a version number. Setting it removes a list.
const no_list: List<u8> = [2, 0, 0, 0]

pub fn has_lists(file: OpenFile) -> Bool {
  read_list(own_list, file) is not none or read_list(default_list, file) is not none
}

pub fn copy_own_list(from: OpenFile, to: OpenFile) { copy_list(own_list, from, to) }
pub fn copy_default_list(from: OpenFile, to: OpenFile) { copy_list(default_list, from, to) }

// If `from` has no such list, `to` loses its own.
fn copy_list(list: Str, from: OpenFile, to: OpenFile) {
  :done = FileControl.set_attribute(to, list, read_list(list, from) else no_list)
    else fail NotCarriedOver {}
}

fn read_list(list: Str, file: OpenFile) -> List<u8>? {
  match FileInfo.get_attribute(file, list) {
    :ok(entries) => entries
    :failed(:missing | :unsupported) => none
    :failed(reason) => fail reason
  }
}
