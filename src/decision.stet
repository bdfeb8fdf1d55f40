// Decides whether one call may be made, from the client's terms and what's known of the customer.
import zone { Zone }
import ./attempts { Limit, NewestFirst }
import ./consent { Standing }
import ./hours { Window }

// Two zones may share an acceptable hour only in some weeks, so the search covers over a year.
const search_span = 400 * hours.day

// When the customer asked to be called. With no `until`, it's any time from `from` on.
pub data RequestedTime { from: Moment, until: Moment? }

fn RequestedTime.covers(self, at: Moment) -> Bool {
  @from <= at and (@until is not some(end) or at < end)
}

// All that bears on one call.
pub data Case {
  needs_consent: Bool,
  standing: Standing,
  windows: List<Window>,
  zones: List<Zone>,  // where the customer might be
  limits: List<Limit>,
  past_attempts: NewestFirst,
  requested: RequestedTime?,
  is_deadline_waived: Bool,  // The terms allow calls after that time, or it has been fulfilled.
  is_wrong_number: Bool,
  end_of_rest: Moment?,
  requested_time_lifts_rest: Bool,  // but only for as long as that time lasts
}

pub type Reason =
  | consent_withdrawn
  | consent_missing
  | zone_unknown
  | outside_hours
  | attempt_limit
  | before_requested_time
  | after_requested_time
  | wrong_number
  | recently_reached

// The call is allowed if there are no reasons. `next` supposes that nothing more is recorded.
pub data Verdict { reasons: List<Reason>, next: Moment? }

// The conditions, in the words of the requirements. Only claims use this.
pub spec fn may_call(case: Case, at: Moment) -> Bool {
  (case.standing is :granted or (case.standing is :unknown and not case.needs_consent))
    and case.zones.size > 0
    and every zone in case.zones { hours.is_open(case.windows, zone, at) }
    and every limit in case.limits { attempts.has_room(limit, case.past_attempts, at) }
    and (case.requested is not some(requested) or suits(requested, case.is_deadline_waived, at))
    and not case.is_wrong_number
    and (case.end_of_rest is not some(end) or end <= at or is_promised(case, at))
}

spec fn is_promised(case: Case, at: Moment) -> Bool {
  case.requested_time_lifts_rest
    and case.requested is some(requested)
    and suits(requested, is_deadline_waived: false, at)
}

spec fn suits(requested: RequestedTime, is_deadline_waived: Bool, at: Moment) -> Bool {
  requested.from <= at and (is_deadline_waived or requested.until is not some(until) or at < until)
}

// What each reason tells the agent.
pub spec fn applies(reason: Reason, case: Case, at: Moment) -> Bool {
  match reason {
    :consent_withdrawn => case.standing is :withdrawn
    :consent_missing => case.standing is :unknown and case.needs_consent
    :zone_unknown => case.zones.size == 0
    :outside_hours => any zone in case.zones { not hours.is_open(case.windows, zone, at) }
    :attempt_limit => any limit in case.limits {
      not attempts.has_room(limit, case.past_attempts, at)
    }
    :before_requested_time => case.requested is some(requested) and at < requested.from
    :after_requested_time => {
      not case.is_deadline_waived and case.requested?.until is some(end) and end <= at
    }
    :wrong_number => case.is_wrong_number
    :recently_reached => case.end_of_rest is some(end) and at < end and not is_promised(case, at)
  }
}

pub fn decide(case: Case, now: Moment) -> Verdict {
  // Each reason that applies is named once, and no other is.
  claim every reason: Reason {
    result.reasons.count_of(reason) == Int(applies(reason, case, now))
  }

  claim result.reasons.is_empty() == may_call(case, now)

  // The next moment is one at which the call is allowed, and no earlier one is passed over.
  claim if result.next is some(next) { now <= next and may_call(case, next) }
  claim every at: Moment {
    if now <= at < (result.next else now + 400 * 24h) { not may_call(case, at) }
  }

  reasons = Reason.all.filter(reason => case.is_blocked_by(reason, now))
  Verdict { reasons, next: case.next_allowed(now) }
}

// Whether `decide` would allow the call, without its search for the next moment.
pub fn allows(case: Case, now: Moment) -> Bool {
  claim result == may_call(case, now)

  not Reason.all.any(reason => case.is_blocked_by(reason, now))
}

fn Case.is_blocked_by(self, reason: Reason, at: Moment) -> Bool {
  match reason {
    :consent_withdrawn => @standing is :withdrawn
    :consent_missing => @needs_consent and @standing is :unknown
    :zone_unknown => @zones.is_empty()
    :outside_hours => @zones.any(zone => not hours.is_open(@windows, zone, at))
    :attempt_limit => at < attempts.first_room(@limits, @past_attempts, at)
    :before_requested_time => @requested is some(requested) and at < requested.from
    :after_requested_time => @deadline() is some(deadline) and deadline <= at
    :wrong_number => @is_wrong_number
    :recently_reached => @end_of_rest is some(end) and at < end and not @is_rest_lifted(at)
  }
}

fn Case.is_rest_lifted(self, at: Moment) -> Bool {
  @requested_time_lifts_rest and @requested is some(requested) and requested.covers(at)
}

// The moment from which it's too late to call, if there is one.
fn Case.deadline(self) -> Moment? {
  if @is_deadline_waived { none } else { (try @requested).until }
}

fn Case.next_allowed(self, now: Moment) -> Moment? {
  // Waiting doesn't cure these.
  if @is_blocked_by(:consent_withdrawn, now)
      or @is_blocked_by(:consent_missing, now)
      or @is_blocked_by(:zone_unknown, now)
      or @is_blocked_by(:wrong_number, now) {
    return none
  }

  first_room = attempts.first_room(@limits, @past_attempts, now)
  start = max(first_room, @requested?.from else now)

  // The rest resumes when the requested time ends, which may be before the hours next open.
  if @requested_time_lifts_rest {
    opening = try @first_open(start)
    if not @is_blocked_by(:recently_reached, opening) { return opening }
  }

  @first_open(max(start, @end_of_rest else now))
}

// The first moment from `start` on that's within hours, unless it's too late to call by then.
fn Case.first_open(self, start: Moment) -> Moment? {
  horizon = start + search_span
  hours.first_open(@windows, @zones, start, min(horizon, @deadline() else horizon))
}
