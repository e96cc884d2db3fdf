// How much may be stored. README.md lists the same numbers.
import error

pub table Quota | limit: Int | message: error.Sentence {
  productions   | 100        | "An account can start at most 100 productions."
  crew          | 1_000      | "A production can have at most 1,000 people, counting those who have left."
}

// Fails with 409 unless there's room for one more.
pub fn check(quota: Quota, used: Int) {
  if used >= quota.limit { fail error.conflict(quota.message, code: "over_quota") }
}
