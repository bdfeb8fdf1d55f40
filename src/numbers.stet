// Whether one of a customer's numbers really reaches them.

// Both are the latest of their kind, so the order of arrival doesn't matter.
pub data NumberReports { wrong_call_at: Moment? = none, confirmed_at: Moment? = none }

pub fn NumberReports.is_wrong(self) -> Bool {
  called = @wrong_call_at else return false
  confirmed = @confirmed_at else return true
  confirmed <= called
}
