// A portion is the messages of one batch that are for one provider. They're numbered from 1 and go
// in that order, so a message's number says which day it was sent.
import time { Date }
import server/store

pub const max_messages = 10_000_000

// A message's number, or a count of at least one message.
pub type Messages = Int where 1 <= it <= max_messages
pub type Count = Int where 0 <= it <= max_messages

// The next `messages` messages were permitted on `day`.
pub data Release { day: Date, messages: Messages }

pub type Portion {
  pub readonly whole: Messages,
  pub readonly permitted: Count = 0,
  pub readonly deferred: Count,
  pub readonly releases: List<Release> = [],
}
  claim @permitted + @deferred == @whole
  claim @permitted == @releases.sum(release => release.messages)

pub Portion is Equal, store.Row

pub fn Portion.new(whole: Messages) -> Portion {
  claim result.whole == whole and result.deferred == whole

  Portion { whole, deferred: whole }
}

// Permits the next `messages` of those that were deferred.
pub fn Portion.release(edit self, day: Date, messages: Messages) {
  require messages <= @deferred
  claim @whole == old @whole and @permitted == old @permitted + messages
  claim @releases == old @releases + [Release { day, messages }]

  @releases.push(Release { day, messages })
  @permitted += messages
  @deferred -= messages
}

pub fn Portion.sent_on(self, day: Date) -> Int {
  @releases.sum(release => if release.day == day { release.messages } else { 0 })
}

// The day that a message was sent, or none if it hasn't been permitted.
pub fn Portion.day_of(self, message: Messages) -> Date? {
  claim (result is not none) == (message <= @permitted)
  claim if result is some(day) {
    any at in 0..@releases.size {
      earlier = @releases[..at].sum(release => release.messages)
      @releases[at].day == day and earlier < message <= earlier + @releases[at].messages
    }
  }

  var last = 0
  for at, release in @releases {
    invariant last < message and last == @releases[..at].sum(done => done.messages)

    last += release.messages
    if message <= last { return release.day }
  }

  none
}
