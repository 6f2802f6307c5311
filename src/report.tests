import ./pipeline { report_for }
import ./samples

test "only the first job that meets a requirement is marked" {
  report = report_for("{samples.uniform(2, 2)}require a1=v1")
  expect report.entries.map(entry => entry.is_required) == [true, false, false, false]
}
