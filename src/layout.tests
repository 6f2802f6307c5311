test "a job's name reads back" (number: JobNumber) {
  expect last_job_number("{job_name(number)}\n") == number
}

test "the files that are written for a job and a group are known as a plan's" (number: JobNumber) {
  expect is_plan_file(job_path(job_name(number))) and is_plan_file(group_path(number))
}
