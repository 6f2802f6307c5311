// Old plans for tests to keep.
import ./keeping { OldJob, OldPlan }

// Each job is written as in a `require` line. They're all in group 1.
pub fn old_plan(jobs: [Text], first_number: Int = 1) -> OldPlan {
  var plan = OldPlan.new()
  for at, job in jobs {
    var choices = Map<Text, Text>()
    for label in job.words() {
      (axis, some(value)) = label.cut('=') else panic("a label is AXIS=VALUE")
      choices[axis] = value
    }

    plan.add(OldJob { number: first_number + at, group: 1, choices })
  }

  plan
}
