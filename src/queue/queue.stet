// A queue is the mail that a sender has waiting at a provider. Urgent mail goes before ordinary
// mail, and each kind in the order that it was asked for. This file says what's in a queue, and
// what is ahead of what. limits.stet says how much may wait, and schedule.stet turns room into
// dates.
//
// A queue has no rows of its own: it's found by the indexes of the batches' parts. No row changes
// when mail goes dormant or expires, and such mail can pile up without end. So the indexes have it
// under a day, and a walk skips it by taking only some days, without even reading its rows.
import time { Date }
import server/store
import ../ladder { DayCount, Tally }
import ../portion { Count }
import ../state { Part, PartKey, State, undated }
import ./schedule { Queued, Room }

// ## The indexes

// These have each part whose mail is waiting or expired. Every key begins with the sender and the
// provider, and its Bool is the urgency. To rename one or change its keys would cost a rebuild.
pub data PartIndexes {
  // The mail that may be ahead of other mail, by `queue_day` and place. See `behind_mail_ahead`.
  queue: store.Index<(Text, Text, Bool, Date, Text)>,

  // The totals of each kind, which include its expired mail.
  backlog: store.Index<(Text, Text, Bool)>,

  // By the last day on which the mail may go. From today on, this is the whole queue, dormant or
  // not. Before today it's the expired mail, which limits.stet totals by this and the next two.
  final_day: store.Index<(Text, Text, Date, Bool)>,
  last_month: store.Index<(Text, Text, Int, Int, Bool)>,
  last_year: store.Index<(Text, Text, Int, Bool)>,
}

pub PartIndexes is store.Indexes<PartKey, Part> {
  fn add_keys(edit self, key: PartKey, part: Part) {
    (sender, _, provider) = key
    messages = part.outstanding()
    if messages == 0 { return }
    is_urgent = part.terms.is_urgent
    @queue.add((sender, provider, is_urgent, queue_day(part), part.place))
    @backlog.add_amount((sender, provider, is_urgent), messages)
    @final_day.add_amount((sender, provider, part.terms.final_day(), is_urgent), messages)
    if part.terms.last_day is some(day) {
      @last_month.add_amount((sender, provider, day.year, day.month, is_urgent), messages)
      @last_year.add_amount((sender, provider, day.year, is_urgent), messages)
    }
  }
}

// ## What's in a queue

type Rows = store.Iter<PartKey, Part, store.OnDisk, store.ByIndex<(Text, Text, Date, Bool)>>

// The parts that have mail waiting, dormant or not, in no useful order.
fn waiting_rows(state: State, sender: Str, provider: Str, today: Date) -> Rows {
  state.parts.all_by(it => it.final_day).under((sender, provider)).from((sender, provider, today))
}

// How many batches wait. It takes no walk.
pub fn length(state: State, sender: Str, provider: Str, today: Date) -> Size {
  waiting_rows(state, sender, provider, today).count()
}

pub data Waiting { batch: Text, messages: Count, dormant: Bool, urgent: Bool }

// The batches that wait, with the next to go first.
pub fn list(state: State, sender: Str, provider: Str, today: Date) -> List<Waiting> {
  rows = waiting_rows(state, sender, provider, today).to_list()
  rows.sorted_by(((_, part)) => (not part.terms.is_urgent, part.place[..])).map(((key, part)) => {
    Waiting {
      batch: key.1,
      messages: part.waiting(today),
      dormant: is_dormant(state, part, today),
      urgent: part.terms.is_urgent,
    }
  })
}

// ## Dormant and expired mail

// Sets the day on which `undated` calls count as made. Only the first start counts, so that a
// restart wakes no batch.
pub fn begin_calls(edit state: State, today: Date) {
  if state.calls_began is none { state.calls_began = today }
}

// The earliest day on which a call still keeps a batch awake today.
fn awake_from(today: Date) -> Date {
  today.plus_days(-3) else panic("the clock is past the first days of the year 0")
}

// Whether a call that's saved with this day still keeps its batch awake.
fn is_recent(state: State, called_on: Date, today: Date) -> Bool {
  day = if called_on == undated { state.calls_began else today } else { called_on }
  day >= awake_from(today)
}

pub fn is_dormant(state: State, part: Part, today: Date) -> Bool {
  // Its mail waits, and the day of its latest call ended at least 72 hours before today began. This
  // is written apart from `is_recent`, so that a slip there can't pass.
  spec latest = if part.called_on == undated { state.calls_began } else { some(part.called_on) }
  spec is_forgotten =
    latest is some(day) and today.start_of_day() - (day.start_of_day() + 24h) >= 72h
  spec waits = part.portion.deferred > 0 and not part.is_canceled and not part.is_expired(today)
  claim result == (waits and is_forgotten)

  // A mailer that calls every day never finds its batch dormant.
  claim if latest is some(day) and today.day_number() <= day.day_number() + 1 { not result }

  part.waiting(today) > 0 and not is_recent(state, part.called_on, today)
}

// The day that the index `queue` has a part under. This day is recent just while the part is
// neither dormant nor expired, so one range of days leaves out both.
//
// It's the day of the latest call, unless the part will expire before it's dormant. Then it's three
// days before the last day, which stops being recent as the last day ends. So a part that's called
// on March 9, with a last day of March 10, is under March 7, which is recent through March 10.
fn queue_day(part: Part) -> Date {
  last_day = part.terms.last_day else return part.called_on
  min(part.called_on, awake_from(last_day))
}

// Each `queue_day` that's recent, and may have mail of this kind.
fn recent_days(
  state: State,
  sender: Str,
  provider: Str,
  is_urgent: Bool,
  today: Date,
) -> List<Date> {
  // Most queues have no urgent mail, and one look costs less than one for each day.
  any_rows = state.parts.all_by(it => it.queue).under((sender, provider, is_urgent))
  if is_urgent and any_rows.limit(1).keys().is_empty() { return [] }

  // Parts from before calls were recorded are all under one day, which may still be recent too.
  var days = awake_from(today).through(today), last = today
  days.push(undated)
  days.retain(day => is_recent(state, day, today))

  // There are later days only if the clock was set back.
  loop {
    rows = state.parts.all_by(it => it.queue).under((sender, provider, is_urgent))
    [part] = rows.after((sender, provider, is_urgent, last)).limit(1).values() else return days
    last = queue_day(part)
    days.push(last)
  }
}

// ## The room that a part finds

// How many of a part's waiting messages may go now. Other writers wait for this, so it reads no
// further than it has to.
pub fn permits_today(
  state: State,
  sender: Str,
  provider: Str,
  part: Part,
  today: Date,
) -> DayCount {
  find_room(state, sender, provider, part, today, :until_today_is_full).permits(part.waiting(today))
}

// The room from which a part's schedule is made. This walks all of the mail that's ahead of it.
pub fn room_for_schedule(
  state: State,
  sender: Str,
  provider: Str,
  part: Part,
  today: Date,
) -> Room {
  walk: Walk = if part.waiting(today) == 0 { :not_at_all } else { :to_the_end }
  find_room(state, sender, provider, part, today, walk)
}

// How far to walk through the mail ahead.
type Walk =
  | not_at_all           // There's no mail to schedule, so the queue makes no difference.
  | until_today_is_full  // The rest of the queue makes no difference to what may go today.
  | to_the_end

fn Walk.is_over(self, room: Room, found: Int) -> Bool {
  match self {
    :not_at_all => true
    :until_today_is_full => found >= room.left_today()
    :to_the_end => false
  }
}

fn find_room(
  state: State,
  sender: Str,
  provider: Str,
  part: Part,
  today: Date,
  walk: Walk,
) -> Room {
  Tally { sent, urgent, .. } = state.tally(sender, provider, today)
  whole = Room { allowance: state.allowance(sender, provider), sent, ahead: 0 }
  urgent_room =
    behind_mail_ahead(whole, state, sender, provider, is_urgent: true, part, today, walk)
  if part.terms.is_urgent { return urgent_room }

  rest = urgent_room.for_ordinary(state.reserve(sender, provider), urgent)
  behind_mail_ahead(rest, state, sender, provider, is_urgent: false, part, today, walk)
}

// What's left of one kind's room, once its mail that's ahead of a part has had its turn. Dormant
// and expired mail is ahead of nobody, and is skipped because its `queue_day` isn't recent.
fn behind_mail_ahead(
  room: Room,
  state: State,
  sender: Str,
  provider: Str,
  is_urgent: Bool,
  part: Part,
  today: Date,
  walk: Walk,
) -> Room {
  var ahead = List<Queued>(), found = 0
  for day in recent_days(state, sender, provider, is_urgent, today) {
    var rows = state.parts.all_by(it => it.queue).under((sender, provider, is_urgent, day))
    if is_urgent == part.terms.is_urgent {
      rows = rows.before((sender, provider, is_urgent, day, part.place))
    }

    while not walk.is_over(room, found) and rows.next() is some(row) {
      other = row.value()
      waiting = other.waiting(today)
      ahead.push(Queued { place: other.place, waiting, days: other.terms.days_left(today) })
      found += waiting
    }
  }

  ahead.sort_by(mail => mail.place[..])
  room.behind(ahead)
}
