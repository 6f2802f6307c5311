const two_axes = "axis os: linux, macos, windows\naxis cc: gcc, msvc\n"

fn labels(text: Str) -> List<Text> {
  matrix = parse(text)
  List.filled_by(matrix.values.size, choice => matrix.label(choice))
}

fn permitted(text: Str) -> List<Text> {
  matrix = parse(text)
  matrix.permitted_pairs().map(pair => "{matrix.label(pair.first)} {matrix.label(pair.second)}")
}

// What's wrong with a line that follows the two axes.
fn complaint(line: Str) -> Text {
  _ = parse("{two_axes}{line}") catch mistake {
    expect mistake.line == 3
    return mistake.message
  }

  "nothing"
}

test "axes keep their values in order" {
  expect labels(two_axes) == ["os=linux", "os=macos", "os=windows", "cc=gcc", "cc=msvc"]
}

test "comments, blank lines, tabs, CR LF and a byte-order mark are skipped" {
  expect labels("\u{feff}# Ours\r\n\r\n\taxis\tos : a ,b  # , c\r\n") == ["os=a", "os=b"]
}

// Many editors show a lone CR as a line break, so the user would see a rule that wasn't read.
test "a comment can't hide a line behind a lone CR" {
  expect complaint(
    "{each("", "time 5m ")}# why\r{each("forbid os=linux cc=gcc", "require cc=gcc")}"
  ) == "a line has to end with LF or CR LF, and not with CR alone"
  expect complaint(each("# why\r", "# why\r\r\n")) == "nothing"
}

test "a comment can't hide a line behind a Unicode line separator" {
  expect complaint("# why\u{2028}forbid os=linux cc=gcc")
    == "a line has to end with LF or CR LF, and not with U+2028"
}

// All that Unicode counts as the end of a line.
const line_ends: List<Text> = [
  "\n",
  "\r\n",
  "\r",
  "\u{b}",
  "\u{c}",
  "\u{85}",
  "\u{2028}",
  "\u{2029}",
]

test "however its lines end, a file is read as it looks, or refused" (comments: [Bool; 5]) {
  lines = every_kind_of_line.lines()
  odd_line = each(0..lines.size)
  odd_end = each(line_ends)
  var text = ""
  for at, line in lines {
    text.add("{line}{if comments[at] { " # why" } else { "" }}")
    text.add(if at == odd_line { odd_end } else { "\n" })
  }

  found = parse(text) catch mistake {
    expect mistake.line == odd_line + 1 and not odd_end.ends_with("\n")
    return
  }

  meant = parse(every_kind_of_line)
  expect found.values == meant.values and found.forbidden == meant.forbidden
  expect found.requirements == meant.requirements
}

test "a value can have punctuation" {
  expect labels("axis x: c#, node:18, -DA=1, é") == ["x=c#", "x=node:18", "x=-DA=1", "x=é"]
  expect permitted("axis x: -DA=1, b\naxis y: b\nforbid x=-DA=1 y=b") == ["x=b y=b"]
}

test "forbid takes several values, in either order, above or below the axes" {
  expect permitted("forbid cc=msvc os=linux,macos\n{two_axes}forbid os=windows cc=gcc")
    == ["os=linux cc=gcc", "os=macos cc=gcc", "os=windows cc=msvc"]
}

test "a wrong axis line is refused" {
  expect complaint("axes db: a") == "expected axis, forbid, require or time, not 'axes'"
  expect complaint("axis db") == "expected 'axis NAME: VALUE, VALUE'"
  expect complaint("axis os: bsd") == "the axis os is declared twice"
  expect complaint("axis db: a, a") == "db has a twice"
  expect complaint(each("axis db:", "axis db: a,", "axis db: a,,b")) == "a value of db is missing"
  expect complaint("axis db: {each("a b", "a\u{1b}")}").contains("a space or a control character")
  expect complaint("axis {each("", "1st", "a b", "a=b")}: x").starts_with("an axis name is")
}

test "a wrong forbid line is refused" {
  expect complaint("forbid {each("", "os=linux", "os=linux cc=gcc cc=msvc")}")
    == "expected 'forbid AXIS=VALUE AXIS=VALUE'"
  expect complaint("forbid linux cc=gcc") == "expected AXIS=VALUE, not 'linux'"
  expect complaint("forbid db=pg cc=gcc") == "there's no axis 'db'"
  expect complaint("forbid os=Linux cc=gcc") == "os has no value 'Linux'"
  expect complaint("forbid os=linux, cc=gcc") == "os has no value ''"
  expect complaint("forbid os=linux os=macos") == "a forbidden pair needs two different axes"
}

test "require keeps its line and its choices" {
  expect parse("{two_axes}require cc=gcc os=macos\n\nrequire cc=msvc").requirements
    == [Requirement { line: 3, choices: [3, 1] }, Requirement { line: 5, choices: [4] }]
}

test "a wrong require line is refused" {
  expect complaint("require") == "expected 'require AXIS=VALUE ...'"
  expect complaint("require os=bsd") == "os has no value 'bsd'"
  expect complaint("require cc=gcc,msvc") == "a job has one value of each axis, not 'cc=gcc,msvc'"
  expect complaint("require os=linux os=macos") == "the axis os is named twice"
}

test "a job takes the time for every job, plus that of each of its choices" {
  matrix = parse("{two_axes}time 90s\ntime os=macos,windows 1h30m\ntime cc=msvc 0.5m")
  expect matrix.job_seconds([0, 3]) == 90
  expect matrix.job_seconds([1, 3]) == 90 + 5400
  expect matrix.job_seconds([2, 4]) == 90 + 5400 + 30
  expect parse(two_axes).job_seconds([0, 3]) == 0
}

test "a wrong time line is refused" {
  expect complaint(each("time", "time os=linux cc=gcc 5m"))
    == "expected 'time LENGTH' or 'time AXIS=VALUE LENGTH'"
  length = each("5", "-5m", "1.5s", "soon", "os=linux", "99999999999999999999h")
  expect complaint("time {length}")
    == "expected a time in whole seconds, such as 90s, 5m or 1h30m, not '{length}'"
  expect complaint("time os=linux,linux 0s") == "os=linux is given a time twice"
  expect parse("time 0s\ntime 1m") fails Mistake {
    line: 2,
    message: "the time for every job is given twice",
  }
}

const every_kind_of_line =
  "{two_axes}forbid os=linux,macos cc=msvc # no\nrequire os=linux cc=gcc\ntime cc=gcc 1h5m\n"

test "a damaged file is read or refused, and never crashes" (position: u16, inserted: Text) {
  at = Int(position) % every_kind_of_line.size
  text = "{every_kind_of_line[..at]}{inserted}{every_kind_of_line[at + 1..]}"
  _ = parse(text) catch mistake {
    expect 1 <= mistake.line <= text.lines().size
    return
  }
}
