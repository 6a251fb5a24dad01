import ./samples { march }

const clean = Tally { sent: 1000, sampled: 1000 }
const at_1000 = Standing { rung: 4 }

// Whether mail that was sent on 1 March earns a rise as 5 March begins.
fn rises(tally: Tally, standing: Standing = at_1000) -> Bool {
  rise(standing, march(1), tally, false, march(5).start_of_day()) is not none
}

fn rung_after(tally: Tally, standing: Standing = at_1000) -> Rung? {
  fall(standing, march(1), tally, march(5).start_of_day())?.rung
}

test "a day is old enough three days after it ends" {
  due = march(5).start_of_day()
  expect rise(at_1000, march(1), clean, false, due - 1ms) is none
  expect rise(at_1000, march(1), clean, false, due)
    == Standing { rung: 5, since: march(5), moved_by: march(1) }
  expect rise(at_1000, Date { year: 9999, month: 12, day: 31 }, clean, false, due) is none
}

test "large batches have to fill half of the allowance" {
  expect rises(Tally { sent: 500, sampled: 500 })
  expect not rises(Tally { sent: 1000, sampled: 499 })
  expect not rises(Tally {})
}

test "a rise allows 2% of bounces and 0.1% of complaints" {
  expect rises(Tally { ..clean, bounces: 20, complaints: 1 })
  expect not rises(Tally { ..clean, bounces: 21 })
  expect not rises(Tally { ..clean, complaints: 2 })
}

test "small batches don't dilute the complaints about a large one" {
  expect not rises(Tally { sent: 1000, sampled: 500, complaints: 1 })
}

test "nothing is earned twice, from an earlier rung, at the top or on probation" {
  expect not rises(Tally { ..clean, verdict: each(Verdict.held, :raised, :lowered) })
  expect rises(clean, Standing { rung: 4, since: march(1) })
  expect not rises(clean, Standing { rung: 4, since: march(2) })
  expect not rises(Tally { sent: 1_000_000, sampled: 1_000_000 }, Standing { rung: top_rung })
  expect rise(at_1000, march(1), clean, true, march(5).start_of_day()) is none
}

test "5% of bounces or 0.3% of complaints costs a rung" {
  expect rung_after(Tally { ..clean, bounces: 49, complaints: 2 }) is none
  expect rung_after(Tally { ..clean, bounces: 50 }) == 3
  expect rung_after(Tally { ..clean, complaints: 3 }) == 3
  expect rung_after(Tally { sent: 5, bounces: 4, complaints: 1 }) is none
}

test "a bad day is paid for once, gives back its rise, and stops at the bottom" {
  bad = Tally { ..clean, complaints: 9 }
  expect rung_after(Tally { ..bad, verdict: :lowered }) is none
  expect rung_after(Tally { ..bad, verdict: :raised }) == 2
  expect rung_after(bad, Standing { rung: 0 }) == 0
}

test "a day that a fall has set aside stays aside, even if the clock is set back" {
  bad = Tally { ..clean, complaints: 9 }
  first = fall(at_1000, march(1), bad, march(5).start_of_day()) else panic("it didn't fall")
  second = fall(first, march(2), bad, march(5).start_of_day() - 1m) else panic("it didn't fall")
  expect rise(second, march(5), clean, false, judged_at(march(5))) is none
  expect rise(second, march(6), clean, false, judged_at(march(6))) is not none
}

test "a batch is sampled once it has sent 25 in a day, and each message only once" {
  var tally = Tally {}
  tally.add_sent(24, earlier: 0, is_urgent: false)
  expect tally == Tally { sent: 24 }
  tally.add_sent(1, earlier: 24, is_urgent: false)
  expect tally == Tally { sent: 25, sampled: 25 }
  tally.add_sent(5, earlier: 25, is_urgent: false)
  tally.add_sent(7, earlier: 0, is_urgent: false)
  expect tally == Tally { sent: 37, sampled: 30 }
}

test "a sender that fills each allowance cleanly climbs the whole ladder" {
  var standing = Standing {}, day = march(1)
  for expected in [
    250, 500, 1_000, 2_500, 5_000, 10_000, 25_000, 50_000, 100_000, 250_000, 500_000, 1_000_000,
  ] {
    sent = allowance(standing.rung, false)
    standing = rise(standing, day, Tally { sent, sampled: sent }, false, judged_at(day))
      else panic("it didn't rise")
    expect allowance(standing.rung, false) == expected
    day = time.date(judged_at(day))
  }
}
