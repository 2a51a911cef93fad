// A long pass can't be planned again after every spoiled trial. So those wait at the back, while
// the others carry on in their order for a short stretch, or until that would do harm.
import ./outlook { Later, Outlook }
import ../restriction { Restriction }

// A stretch is this part of what's waiting, so planning costs about this many times as much as it
// would with nothing spoiled. Seeds depend on this.
const stretches = 20

pub type Deferral { outlook: Outlook, trials_left: Int }

pub fn Deferral.new(
  restrictions: [Restriction],
  seen: [Size],
  waiting: [Size],
  later: Later,
) -> Deferral {
  // What's put back may make room for a rule that can't be met now.
  var outlook = Outlook(restrictions, seen, waiting)
  _ = outlook.look_ahead(later, for_every_rule: true)
  Deferral { outlook, trials_left: waiting.size / stretches }
}

pub fn Deferral.follow(edit self, condition: Size, is_spoiled: Bool) {
  _ = @outlook.place(condition)
  if is_spoiled { @outlook.put_back(condition) }
  @trials_left -= 1
}

// Whether this condition may come next, before the rest is planned again.
pub fn Deferral.allows(edit self, next: Size) -> Bool {
  @trials_left > 0 and @outlook.forecast(next) <= @outlook.unavoidable()
}

// Whether it's known that no order of what's waiting meets every restriction.
pub fn Deferral.is_impossible(self) -> Bool { @outlook.is_impossible() }
