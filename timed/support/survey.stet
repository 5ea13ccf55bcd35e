// Times the search on many forms. It goes on past one that's too slow, so as to name them all.

import ./form { Form }
import ./harness { TooSlow, check, expect_incomplete, promised_time }

pub data Survey { slow: List<Text> = [] }

// The form has to be incomplete. It's searched with the default limit.
pub fn Survey.time(edit self, name: Str, form: Form) {
  _ = expect_incomplete(form.complete_within(promised_time, name)) catch TooSlow(_) {
    @slow.push(name)
  }
}

pub fn Survey.check_none_slow(self) {
  check(@slow.is_empty(), "these took longer than {promised_time}: {@slow.join("; ")}")
}
