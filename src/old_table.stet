// Reads the coverage table of a plan that's on the disk. Its lines may end with LF or CR LF.
import io
import ./report { coverage_file, coverage_header }

// The folder has a table, and its first line is a plan's.
pub fn has_header(folder: Path) -> Bool {
  table = io.open("{folder}/{coverage_file}") catch io.Error { reason: :missing, .. } {
    return false
  }

  headers: List<Text> = [coverage_header, coverage_header.replace("\n", "\r\n")]
  headers.any(header => table.read_exact(0, header.size) is some(start) and start == header.bytes)
}

// The words in the last column.
pub fn job_names(folder: Path) -> Set<List<u8>> {
  var jobs = Set<List<u8>>()
  io.open("{folder}/{coverage_file}").each_line(row => {
    if row.cut_last(',') is (_, some(names)) {
      for name in names.words() { jobs.add(name) }
    }
  })

  jobs
}
