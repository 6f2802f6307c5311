import time
import ./parser
import ./planner
import ./samples

fn report_for(text: Str, max_backtracks: Size = 1000) -> Report {
  matrix = parser.parse(text)
  Report.new(matrix, planner.plan(matrix, max_backtracks), 2)
}

test "times are short" {
  expect [Seconds(0), 45, 60, 3600, 3601, 90_061].map(seconds => format_time(seconds))
    == ["0s", "45s", "1m", "1h", "1h1s", "25h1m1s"]
}

test "a time reads back" (seconds: u32) {
  expect time.parse_duration(format_time(Seconds(seconds))) == Duration.from_seconds(seconds)
}

test "only the first job that meets a requirement is marked" {
  report = report_for("{samples.uniform(2, 2)}require a1=v1")
  expect report.entries.map(entry => entry.is_required) == [true, false, false, false]
}

test "the summary tells a pair that's impossible from one that was given up" {
  expect report_for(samples.crowded())
    .summary()
    .contains("g0=s0  room=small  every job with both has a forbidden pair\n")
  expect report_for(samples.crowded(), 3)
    .summary()
    .contains("g0=s0  room=small  the search gave up: try a larger --max-backtracks\n")
}

test "one job and one pair are singular" {
  expect report_for(samples.uniform(2, 1))
    .summary()
    .ends_with("\n\n1 job covers 1 of 1 permitted pair.\n")
}
