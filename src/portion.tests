import ./samples { march }

test "a message's number says which day it was sent" {
  var portion = Portion(200)
  expect portion.day_of(1) is none

  portion.release(march(1), 100)
  portion.release(march(4), 10)
  portion.release(march(4), 20)
  expect portion.permitted == 130 and portion.deferred == 70
  expect portion.day_of(each(1, 100)) == march(1)
  expect portion.day_of(each(101, 111, 130)) == march(4)
  expect portion.day_of(131) is none
  expect portion.sent_on(march(4)) == 30 and portion.sent_on(march(2)) == 0
}

test "days may come out of order, as when the clock is set back" {
  var portion = Portion(3)
  for day in [march(2), march(1), march(2)] { portion.release(day, 1) }
  expect portion.day_of(2) == march(1) and portion.sent_on(march(2)) == 2
}
