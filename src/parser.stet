// Reads a matrix file. README.md describes the format.
import time
import unicode
import ./matrix { Axis, Choice, Label, Matrix, Requirement }

pub data Mistake { line: Int, message: Text }

// A line that isn't blank, split at its first word.
data Statement { line: Int, keyword: Str, rest: Str }

const blanks = ascii_set(" \t")

// The axis has this line's name, and just its values, in their order.
spec fn Statement.declares(self, matrix: Matrix, axis: Axis) -> Bool {
  @rest.bytes.cut(':') is (name, some(values))
    and axis.name == name.trim()
    and has_values(matrix, axis, values.parts(','))
}

spec fn has_values(matrix: Matrix, axis: Axis, parts: [List<u8>]) -> Bool {
  axis.choices.size == parts.size and every at, choice in axis.choices {
    choice < matrix.values.size and matrix.values[choice].name == parts[at].trim()
  }
}

// Each axis line is kept as one axis, and there are no others.
spec fn has_axes_of(matrix: Matrix, statements: [Statement]) -> Bool {
  lines = statements.filter(statement => statement.keyword == "axis")
  matrix.axes.size == lines.size
    and every at, line in lines { line.declares(matrix, matrix.axes[at]) }
}

// The word is AXIS=VALUE,VALUE,... with this choice's axis, and its value among the others.
spec fn names(word: [u8], label: Label) -> Bool {
  word.cut('=') is (axis, some(values))
    and axis == label.axis
    and values.parts(',').has(label.value)
}

// It's a forbid line, and names one of these choices in each of its two words.
spec fn Statement.forbids(self, a: Label, b: Label) -> Bool {
  words = @rest.bytes.word_list()
  @keyword == "forbid"
    and words.size == 2
    and ((names(words[0], a) and names(words[1], b)) or (names(words[0], b) and names(words[1], a)))
}

// Two choices are forbidden together just when some line says so.
spec fn has_forbids_of(matrix: Matrix, statements: [Statement]) -> Bool {
  labels = matrix.labels()
  every a in 0..labels.size {
    every b in 0..labels.size {
      matrix.forbids(Choice(a), Choice(b))
        == any statement in statements { statement.forbids(labels[a], labels[b]) }
    }
  }
}

// The requirement is from this line, and has a choice for each of its words, in their order.
spec fn Statement.asks_for(self, labels: [Label], requirement: Requirement) -> Bool {
  words = @rest.bytes.word_list()
  requirement.line == @line
    and requirement.choices.size == words.size
    and every at, choice in requirement.choices {
      choice < labels.size
        and every other, label in labels { names(words[at], label) == (other == choice) }
    }
}

// Each require line is kept as one requirement, and there are no others.
spec fn has_requirements_of(matrix: Matrix, statements: [Statement]) -> Bool {
  lines = statements.filter(statement => statement.keyword == "require")
  matrix.requirements.size == lines.size
    and every at, line in lines { line.asks_for(matrix.labels(), matrix.requirements[at]) }
}

// The time that this line gives to a choice, or with no label, to every job. It's 0 if none.
spec fn Statement.seconds_for(self, label: Label?) -> Int {
  words = @rest.bytes.word_list()
  is_about_it = match label {
    some(choice) => words.size == 2 and names(words[0], choice)
    none => words.size == 1
  }

  if @keyword == "time" and is_about_it { seconds_in(words[words.size - 1]) } else { 0 }
}

spec fn seconds_in(word: [u8]) -> Int { (time.written_duration(word) else 0) / 1_000_000_000 }

// Each time is what the lines give, and no line's time is lost to a later one.
spec fn has_times_of(matrix: Matrix, statements: [Statement]) -> Bool {
  matrix.base_seconds == statements.sum(statement => statement.seconds_for(none))
    and every choice, label in matrix.labels() {
      matrix.values[choice].extra_seconds
        == statements.sum(statement => statement.seconds_for(label))
    }
}

spec fn has_only_times_in(matrix: Matrix, timed: Set<Choice?>) -> Bool {
  (timed.has(none) or matrix.base_seconds == 0) and every choice, value in matrix.values {
    timed.has(Choice(choice)) or value.extra_seconds == 0
  }
}

pub fn parse(text: Str) -> Matrix {
  claim if succeeds { has_axes_of(result, statements_of(text)) }
  claim if succeeds { has_forbids_of(result, statements_of(text)) }
  claim if succeeds { has_requirements_of(result, statements_of(text)) }
  claim if succeeds { has_times_of(result, statements_of(text)) }

  check_line_ends(text)
  statements = statements_of(text)
  var matrix = Matrix.new()

  // The axes are read first, so that a line may name one that's declared below it.
  for at, statement in statements {
    invariant has_axes_of(matrix, statements[..at])
    invariant every value in matrix.values { value.extra_seconds == 0 }
    invariant every a: Choice {
      every b: Choice { not matrix.forbids(a, b) }
    }

    if statement.keyword == "axis" { statement.read_axis(edit matrix) }
  }

  var timed = Set<Choice?>()
  spec labels = matrix.labels()
  for at, statement in statements {
    invariant matrix.labels() == labels and has_axes_of(matrix, statements)
    invariant has_forbids_of(matrix, statements[..at])
    invariant has_requirements_of(matrix, statements[..at])
    invariant has_times_of(matrix, statements[..at]) and has_only_times_in(matrix, timed)

    match statement.keyword {
      "axis" => {}
      "forbid" => statement.read_forbid(edit matrix)
      "require" => statement.read_require(edit matrix)
      "time" => statement.read_time(edit matrix, edit timed)
      else => {
        fail statement.mistake("expected axis, forbid, require or time, not '{statement.keyword}'")
      }
    }
  }

  matrix
}

// The other line ends look like a line break in many editors, but a comment would run on past them.
fn check_line_ends(text: Str) {
  for index, line in text.lines() {
    end = unicode.trim(line).chars.first_where(c => is_line_end(c)) else continue
    name: Text = if end == '\r' { "CR alone" } else { "U+{Int(end).hex(4).upper_ascii()}" }
    fail Mistake {
      line: index + 1,
      message: "a line has to end with LF or CR LF, and not with {name}",
    }
  }
}

fn is_line_end(c: Char) -> Bool { c is '\n'..='\r' | '\u{85}' | '\u{2028}' | '\u{2029}' }

spec fn starts_comment(line: [u8], at: Int) -> Bool {
  0 <= at < line.size and line[at] == '#' and (at == 0 or line[at - 1] is ' ' | '\t')
}

// What comes before the line's first comment.
spec fn code_of(line: [u8]) -> [u8] {
  line[..range_list(0, line.size).find_where(at => starts_comment(line, at)) else line.size]
}

// The keyword is the content up to its first space or tab, and the rest is all that follows.
spec fn Statement.is_split_from(self, content: [u8]) -> Bool {
  opaque
  end = content.find_where(byte => byte is ' ' | '\t') else content.size
  @keyword == content[..end] and @rest == content[end..].trim()
}

// There's a statement for each line that has more than a comment, in order and with its number.
spec fn are_statements_on(lines: [Str], statements: [Statement]) -> Bool {
  (every index, line in lines {
    code_of(line).trim().is_empty() or any statement in statements { statement.line == index + 1 }
  })
    and (every statement in statements {
      lines.get(statement.line - 1) is some(line)
        and not code_of(line).trim().is_empty()
        and statement.is_split_from(code_of(line).trim())
    })
    and every at in 1..statements.size { statements[at - 1].line < statements[at].line }
}

fn statements_of(text: Str) -> List<Statement> {
  claim are_statements_on(text.trim_prefix("\u{feff}").lines(), result)

  var statements = List<Statement>()
  lines = text.trim_prefix("\u{feff}").lines()
  for index, whole_line in lines {
    invariant are_statements_on(lines[..index], statements)

    content = without_comment(whole_line).trim()
    if content.is_empty() { continue }
    end = content.find_in(blanks) else content.size
    prove end == (content.bytes.find_where(byte => byte is ' ' | '\t') else content.size)
    statement = Statement { line: index + 1, keyword: content[..end], rest: content[end..].trim() }
    statements.push(statement)
  }

  statements
}

// Only a # that begins a word starts a comment, so that c# can be a value.
fn without_comment(line: Str) -> Str {
  claim result == code_of(line)

  for at, byte in line.bytes {
    if byte == '#' and (at == 0 or blanks.has(line[at - 1])) { return line[..at] }
  }

  line
}

fn Statement.mistake(self, take message: Text) -> Mistake { Mistake { line: @line, message } }

// axis os: linux, macos
fn Statement.read_axis(self, edit matrix: Matrix) {
  claim every a: Choice {
    every b: Choice { matrix.forbids(a, b) == (old matrix).forbids(a, b) }
  }

  claim if succeeds {
    matrix.axes.last() is some(added)
      and matrix.axes == old matrix.axes + [added]
      and (old matrix.values).is_prefix_of(matrix.values)
      and @declares(matrix, added)
  }

  claim every value in matrix.values[(old matrix.values).size..] { value.extra_seconds == 0 }

  (before, some(values)) = @rest.cut(':') else fail @mistake("expected 'axis NAME: VALUE, VALUE'")
  name = before.trim()
  if not is_axis_name(name) {
    fail @mistake("an axis name is a letter and then letters, digits, _, - or ., not '{name}'")
  }

  if matrix.find_axis(name) is not none { fail @mistake("the axis {name} is declared twice") }
  axis = matrix.add_axis(name)
  parts = values.split(',').list()
  for at, part in parts {
    invariant matrix.axes.size == axis + 1 and matrix.axes[..axis] == old matrix.axes
    invariant matrix.axes[axis].name == name and (old matrix.values).is_prefix_of(matrix.values)
    invariant has_values(matrix, matrix.axes[axis], values.bytes.parts(',')[..at])

    value = part.trim()
    if value.is_empty() { fail @mistake("a value of {name} is missing") }
    if value.chars.any(c => c.is_space() or c.is_unsafe_to_print()) {
      fail @mistake("'{value}' has a space or a control character: put commas between values")
    }

    if matrix.find_choice(axis, value) is not none { fail @mistake("{name} has {value} twice") }
    matrix.add_choice(axis, value)
  }
}

pub fn is_axis_name(name: Str) -> Bool {
  [first, ..] = name.char_list() else return false
  unicode.is_letter(first)
    and name.chars.all(c => unicode.is_letter(c) or c is '0'..='9' | '_' | '-' | '.')
}

// forbid os=linux,macos compiler=msvc
fn Statement.read_forbid(self, edit matrix: Matrix) {
  proved require @keyword == "forbid"
  spec labels = (old matrix).labels()
  claim if succeeds {
    every a in 0..labels.size {
      every b in 0..labels.size {
        matrix.forbids(Choice(a), Choice(b))
          == ((old matrix).forbids(Choice(a), Choice(b)) or @forbids(labels[a], labels[b]))
      }
    }
  }

  [left, right] = @rest.words().list() else fail @mistake("expected 'forbid AXIS=VALUE AXIS=VALUE'")
  firsts = @read_choices(matrix, left)
  seconds = @read_choices(matrix, right)
  for row, first in firsts {
    invariant adds_forbids(old matrix, matrix, firsts[..row], seconds)

    spec before = matrix
    for column, second in seconds {
      invariant adds_forbids(before, matrix, [first], seconds[..column])

      if matrix.axis_of(first) == matrix.axis_of(second) {
        fail @mistake("a forbidden pair needs two different axes")
      }

      matrix.forbid(first, second)
    }
  }
}

spec fn adds_forbids(before: Matrix, after: Matrix, firsts: [Choice], seconds: [Choice]) -> Bool {
  every a: Choice {
    every b: Choice {
      after.forbids(a, b)
        == (before.forbids(a, b)
          or (firsts.has(a) and seconds.has(b))
          or (firsts.has(b) and seconds.has(a)))
    }
  }
}

// require os=linux compiler=gcc
fn Statement.read_require(self, edit matrix: Matrix) {
  claim if succeeds {
    matrix.requirements.last() is some(added)
      and matrix.requirements == old matrix.requirements + [added]
      and @asks_for(matrix.labels(), added)
  }

  var choices = List<Choice>()
  words = @rest.words().list()
  for at, word in words {
    invariant choices.size == at and every done, choice in choices {
      choice < matrix.values.size
        and every other, label in matrix.labels() { names(words[done], label) == (other == choice) }
    }

    [choice] = @read_choices(matrix, word)
      else fail @mistake("a job has one value of each axis, not '{word}'")
    axis = matrix.axis_of(choice)
    if choices.any(other => matrix.axis_of(other) == axis) {
      fail @mistake("the axis {matrix.axes[axis].name} is named twice")
    }

    choices.push(choice)
  }

  if choices.is_empty() { fail @mistake("expected 'require AXIS=VALUE ...'") }
  matrix.add_requirement(Requirement { line: @line, choices })
}

// `time 5m` is for every job, and `time os=macos,windows 10m` is added for those choices.
// `timed` has the choices that earlier lines gave a time, and none if they gave one for every job.
fn Statement.read_time(self, edit matrix: Matrix, edit timed: Set<Choice?>) {
  proved require @keyword == "time" and has_only_times_in(matrix, timed)
  claim matrix.labels() == (old matrix).labels()
  claim if succeeds {
    has_only_times_in(matrix, timed)
      and matrix.base_seconds == old matrix.base_seconds + @seconds_for(none)
      and every choice, label in matrix.labels() {
        matrix.values[choice].extra_seconds
          == (old matrix.values)[choice].extra_seconds + @seconds_for(label)
      }
  }

  match @rest.words().list() {
    [length] => {
      matrix.base_seconds = @read_seconds(length)
      if not timed.add(none) { fail @mistake("the time for every job is given twice") }
    }
    [word, length] => {
      choices = @read_choices(matrix, word)
      seconds = @read_seconds(length)
      for at, choice in choices {
        invariant matrix.labels() == (old matrix).labels() and has_only_times_in(matrix, timed)
        invariant every other, value in matrix.values {
          value.extra_seconds
            == (old matrix.values)[other].extra_seconds
              + if choices[..at].has(Choice(other)) { seconds } else { 0 }
        }

        matrix.set_extra_seconds(choice, seconds)
        if not timed.add(choice) {
          fail @mistake("{matrix.label(choice)} is given a time twice")
        }
      }
    }
    else => fail @mistake("expected 'time LENGTH' or 'time AXIS=VALUE LENGTH'")
  }
}

fn Statement.read_seconds(self, word: Str) -> Size {
  claim if succeeds { result == seconds_in(word) }

  if time.parse_duration(word) is some(length)
      and length >= 0s
      and length == length.round_down(1s) {
    return Size(length.seconds())
  }

  fail @mistake("expected a time in whole seconds, such as 90s, 5m or 1h30m, not '{word}'")
}

// Reads one or more choices from one axis, as in os=linux,macos.
fn Statement.read_choices(self, matrix: Matrix, word: Str) -> List<Choice> {
  claim if succeeds {
    every choice: Choice {
      result.has(choice) == (choice < matrix.values.size and names(word, matrix.labels()[choice]))
    }
  }

  (name, some(values)) = word.cut('=') else fail @mistake("expected AXIS=VALUE, not '{word}'")
  axis = matrix.find_axis(name) else fail @mistake("there's no axis '{name}'")
  values.split(',').map(value => {
    matrix.find_choice(axis, value) else fail @mistake("{name} has no value '{value}'")
  })
}
