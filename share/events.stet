// What a recovery's log records. An event keeps the names and times as they were, so it still
// reads true after a skipper is edited or the deadline moves.
import ./cutoffs { Deadline }
import ./recovery { Details, Fate, Reason, Remark }
import ./skipper { Profile, Report }

pub type Event =
  | opened(deadline: Deadline)
  | described(details: Details)
  | deadline_moved(was: Deadline, now: Deadline, reason: Remark)
  | handover(note: Reason)
  | listed(skipper: Profile)
  | corrected(was: Profile, now: Profile)
  | removed(skipper: Profile)
  | called(skipper: Profile, report: Report)
  | confirmed(skipper: Profile)
  | released(skipper: Profile, reason: Reason)
  | released_as_refusal(skipper: Profile, reason: Reason)
  | closed(fate: Fate, note: Remark)
  | reopened
  // A call that was typed in too late to count, and so leaves its skipper's row as it was.
  | overtaken_call(skipper: Profile, report: Report)
  // The confirmed skipper's notice was counted from this moment.
  | notice_restarted(skipper: Profile)
