// Small generated matrices, and slow, obvious answers about them that use none of the program's
// code. A job here is a list of labels, such as ["a0=v1", "a1=v0"].

pub type FewMachines = Int where 1 <= it <= 6

// Short times make for many ties.
pub type ShortTime = Int where 0 <= it <= 5

// It's taken modulo the number of axes or values, so that any will do.
pub type Pick = Int where 0 <= it <= 59

type Shape = List<Pick> where 2 <= it.size <= 5

// a value for each axis, or none to leave it open
type Demands = List<[Pick?; 5]> where it.size <= 3

pub data Sample { shape: Shape, bans: List<((Pick, Pick), (Pick, Pick))>, demands: Demands }

// The labels on each axis.
pub fn Sample.axes(self) -> List<List<Text>> {
  List.filled_by(@shape.size, axis => {
    List.filled_by(@width(axis), value => @label((axis, value)))
  })
}

fn Sample.width(self, axis: Int) -> Int { [2, 3, 1][@shape[axis] % 3] }

fn Sample.label(self, place: (Int, Int)) -> Text {
  axis = place.0 % @shape.size
  "a{axis}=v{place.1 % @width(axis)}"
}

fn Sample.forbidden(self) -> List<(Text, Text)> {
  @bans
    .map(((first, second)) => (@label((first.0, first.1)), @label((second.0, second.1))))
    .filter(((first, second)) => first[..2] != second[..2])
}

pub fn Sample.required(self) -> List<List<Text>> {
  @demands
    .map(values => {
      var labels = List<Text>()
      for axis in 0..@shape.size {
        if values[axis] is some(value) { labels.push(@label((axis, value))) }
      }

      labels
    })
    .filter(labels => not labels.is_empty())
}

// The sample as a matrix file.
pub fn Sample.file(self) -> Text {
  var text = ""
  for axis, labels in @axes() {
    text.add("axis a{axis}: {labels.map(label => "{label[3..]}").join(", ")}\n")
  }

  for (first, second) in @forbidden() { text.add("forbid {first} {second}\n") }
  for labels in @required() { text.add("require {labels.join(" ")}\n") }
  text
}

pub fn Sample.has_forbidden_pair(self, labels: [Text]) -> Bool {
  @forbidden().any(((first, second)) => labels.has(first) and labels.has(second))
}

// Tries every combination.
pub fn Sample.possible_jobs(self) -> List<List<Text>> {
  var jobs: List<List<Text>> = [[]]
  for labels in @axes() {
    jobs = jobs.flat_map(job => labels.map(label => job + [label]))
  }

  jobs.filter(job => not @has_forbidden_pair(job))
}

pub fn Sample.has_plan(self) -> Bool {
  possible = @possible_jobs()
  not possible.is_empty() and @required().all(labels => any_has_all(possible, labels))
}

pub fn Sample.permitted_pairs(self) -> List<List<Text>> {
  axes = @axes()
  var pairs = List<List<Text>>()
  for at, firsts in axes {
    for first in firsts {
      for second in axes[at + 1..].flatten() { pairs.push([first, second]) }
    }
  }

  pairs.filter(pair => not @has_forbidden_pair(pair))
}

pub fn any_has_all(jobs: [List<Text>], labels: [Text]) -> Bool {
  jobs.any(job => labels.all(label => job.has(label)))
}

// Each axis is a guest who picks a seat, and no two may take the same one. With more guests than
// seats there's no job, and a search takes very long to be sure of that.
pub fn seating(guests: Int, seats: Int) -> Text {
  var text = ""
  for guest in 0..guests {
    text.add("axis g{guest}: {List.filled_by(seats, seat => "s{seat}").join(", ")}\n")
    for other in 0..guest {
      for seat in 0..seats { text.add("forbid g{other}=s{seat} g{guest}=s{seat}\n") }
    }
  }

  text
}

// Five guests fit in the large room. The small one lacks a seat, but it takes a search to see that.
pub fn crowded() -> Text {
  var text = seating(5, 5) + "axis room: large, small\n"
  for guest in 0..5 { text.add("forbid room=small g{guest}=s4\n") }
  text
}

// Axes with the same number of values each, and nothing forbidden.
pub fn uniform(axes: Int, values: Int) -> Text {
  list = List.filled_by(values, value => "v{value}").join(", ")
  List.filled_by(axes, axis => "axis a{axis}: {list}\n").join("")
}
