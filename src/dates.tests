// Dates for the tests that call the code directly.
import time { Date }

// A day of the month in which every scene begins too.
pub fn march(day: time.Day) -> Date { Date { year: 2027, month: 3, day } }
