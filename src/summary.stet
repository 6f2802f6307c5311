// The summary that's printed for the person who ran the command.
import unicode { Align }
import ./layout { job_name }
import ./matrix { Seconds }
import ./report { Report }

pub fn render(report: Report) -> Text {
  covered = report.rows.count(row => row.placement is :covered(_))
  jobs = report.entries.size.with_noun("job covers", "jobs cover")
  pairs = report.rows.size.with_noun("permitted pair", "permitted pairs")
  var sections: List<Text> = [job_table(report), group_table(report)]
  if covered < report.rows.size { sections.push(unplaced_table(report)) }
  if not report.history.dropped.is_empty() { sections.push(dropped_table(report)) }
  var totals = "{jobs} {covered.with_commas()} of {pairs}.\n"
  if not report.history.is_fresh() { totals.add(change_counts(report)) }
  sections.push(totals)
  sections.join("\n")
}

fn job_table(report: Report) -> Text {
  var lines: List<List<Text>> = [["job", "group", "time"]]
  for axis in report.matrix.axes { lines[0].push(axis.name) }
  for entry in report.entries {
    var cells: List<Text> = [entry.name, "{entry.group}", format_time(entry.seconds)]
    for choice in entry.job { cells.push(report.matrix.values[choice].name) }
    if entry.is_required { cells.push("(required)") }
    lines.push(cells)
  }

  unicode.format_table(lines, [Align.left, Align.right, Align.right])
}

fn group_table(report: Report) -> Text {
  var lines: List<List<Text>> = [["group", "jobs", "time"]]
  for index, group in report.groups {
    lines.push(["{index + 1}", "{group.jobs.size}", format_time(group.seconds)])
  }

  unicode.format_table(lines, [Align.left, Align.right, Align.right])
}

fn unplaced_table(report: Report) -> Text {
  var lines = List<List<Text>>()
  for row in report.rows {
    reason = match row.placement {
      :covered(_) => continue
      :impossible => "every job with both has a forbidden pair"
      :gave_up => "the search gave up: try a larger --max-backtracks"
    }

    lines.push([report.matrix.label(row.pair.first), report.matrix.label(row.pair.second), reason])
  }

  "couldn't place:\n{unicode.format_table(lines, [])}"
}

fn dropped_table(report: Report) -> Text {
  var lines = List<List<Text>>()
  for dropped in report.history.dropped {
    lines.push([job_name(dropped.number), dropped.reason.message])
  }

  "dropped:\n{unicode.format_table(lines, [])}"
}

fn change_counts(report: Report) -> Text {
  kept = report.history.kept.size
  added = report.entries.size - kept
  var moved = 0
  for at, job in report.history.kept {
    if report.entries[at].group != job.group { moved += 1 }
  }

  "Kept {kept}, added {added}, dropped {report.history.dropped.size}, moved {moved}.\n"
}

// As in a matrix file: 45s, 12m or 1h5m.
fn format_time(seconds: Seconds) -> Text {
  var text = ""
  if seconds >= 3600 { text.add("{seconds / 3600}h") }
  if seconds % 3600 >= 60 { text.add("{seconds % 3600 / 60}m") }
  if seconds % 60 > 0 or seconds == 0 { text.add("{seconds % 60}s") }
  text
}
