import ./old_plans { old_plan }

const databases = "axis os: linux, macos\naxis database: pg, mysql\n"

fn parsed(renames: Str) -> List<Rename> { parse(renames.words().map(word => "{word}")) }

fn followed(renames: Str, text: Str, jobs: [Text]) -> OldPlan {
  follow(parsed(renames), parser.parse(text), old_plan(jobs))
}

expect parsed("db=DB é.1=e_2-x")
  == [Rename { from: "db", to: "DB" }, Rename { from: "é.1", to: "e_2-x" }]

test "a rename is two different axis names with = between them" {
  given: Text = each("", "=", "a", "a:b", "a=", "=b", "a=a", "a=b=c", "a = b", "1a=b", "a=b,c")
  expect parse_one(given) is none
}

test "the later of two renames with the same OLD or NEW is refused" {
  expect parsed("a=b x=y a=c") fails BadRename { given: "a=c", .. }
  expect parsed("a=b x=y c=b") fails BadRename { given: "c=b", .. }
  expect parsed("a=b a=b") fails BadRename { given: "a=b", .. }
}

test "a choice on OLD counts on NEW, and a job that has none is read as it is" {
  expect followed("db=database", databases, [
    "os=linux db=pg", "db=gone", "database=mysql", "os=macos",
  ]) == old_plan(["os=linux database=pg", "database=gone", "database=mysql", "os=macos"])
}

test "renames are made all at once, in any order" {
  (renames, job) = each(
    ("os=database database=os", "os=pg database=linux"),
    ("system=os os=database", "os=pg system=linux"),
    ("os=database system=os", "os=pg system=linux"),
  )
  expect followed(renames, databases, [job]) == old_plan(["os=linux database=pg"])
}

test "a new axis can take the name that another has left" {
  expect followed("os=database", databases, ["os=pg"]) == old_plan(["database=pg"])
}

test "an axis can take the name of one that was removed" {
  expect followed("db=database", databases, ["db=pg database=large"]) == old_plan(["database=pg"])
}
