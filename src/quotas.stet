// How much may be stored. README.md lists the same numbers.
part of state

table Quota         | limit: Int | message: error.Sentence {
  productions       | 100        | "An account can start at most 100 productions."
  crew              | 1_000      | "A production can have at most 1,000 people, counting those who have left."
  qualities         | 200        | "A production can have at most 200 qualities."
  shots             | 10_000     | "A production can have at most 10,000 shots."
  shots_in_sequence | 500        | "A sequence can have at most 500 shots."
  elements          | 50         | "A shot can have at most 50 elements."
  notes             | 100_000    | "A production can have at most 100,000 notes."
  threads           | 200_000    | "A production's notes can be about at most 200,000 different things."
  notes_in_thread   | 100        | "One quality of a shot's element can have at most 100 notes."
}

// Fails with 409 unless there's room for one more.
fn check_quota(quota: Quota, used: Int) {
  if used >= quota.limit { fail error.conflict(quota.message, code: "over_quota") }
}
