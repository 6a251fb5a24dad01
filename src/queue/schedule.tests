test "a schedule shares its first day, fills the next ones and ends with the rest" {
  expect Room { allowance: 100, sent: 100, ahead: 30 }.plan(400) == [
    Run { start: 1, days: 1, per_day: 70 },
    Run { start: 2, days: 3, per_day: 100 },
    Run { start: 5, days: 1, per_day: 30 },
  ]
}

test "mail sent before an allowance fell isn't taken out of tomorrow's" {
  room = Room { allowance: 50, sent: 250, ahead: 0 }
  expect room.permits(10) == 0
  expect room.plan(50) == [Run { start: 1, days: 1, per_day: 50 }]
}

test "a schedule agrees with placing the messages one at a time" {
  room = Room { allowance: 50, sent: each(0, 1, 49, 50, 120), ahead: each(0, 1, 49, 50, 51, 170) }
  waiting = each(0, 1, 49, 50, 51, 100, 175)

  var expected = List<Int>(), day = 0, used: Int = room.sent
  for position in 0..room.ahead + waiting {
    if used >= room.allowance {
      day += 1
      used = 0
    }

    used += 1
    if position >= room.ahead { expected.push(day) }
  }

  var planned = List<Int>()
  for run in room.plan(waiting) {
    for offset in 0..run.days { planned.grow_by(run.per_day, run.start + offset) }
  }

  expect planned == expected
  expect room.permits(waiting) == expected.count(offset => offset == 0)
}

test "ordinary mail gets each day's allowance less the larger of the reserve and its urgent mail" {
  (ordinary, urgent) = (each(0, 10, 38, 45, 120), each(0, 5, 12, 30))
  (reserve, waiting) = (each(0, 12, 25), each(0, 1, 7, 20, 50, 62, 63, 170))
  urgent_room = Room { allowance: 50, sent: ordinary + urgent, ahead: 0 }
  urgent_runs = urgent_room.plan(waiting)
  runs = Room { ..urgent_room, ahead: waiting }.for_ordinary(reserve, urgent).plan(1_000)

  expect on_day(runs, 0) == max(50 - max(reserve, urgent + on_day(urgent_runs, 0)) - ordinary, 0)
  for day in 1..10 {
    expect on_day(runs, day) == 50 - max(reserve, on_day(urgent_runs, day))
  }
}

fn on_day(runs: [Run], day: Int) -> Int {
  runs.first_where(run => run.start <= day < run.start + run.days)?.per_day else 0
}
