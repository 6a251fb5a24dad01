// Values for the tests that call the code directly.
import time { Date }
import ./portion { Messages }
import ./state { Ask, Terms }

// A day of the month in which every scene begins too.
pub fn march(day: time.Day) -> Date { Date { year: 2027, month: 3, day } }

pub fn ask_for(messages: Messages, provider: Str = "gmail", terms: Terms = Terms {}) -> Ask {
  Ask { sizes: Map.of_pairs([(Text(provider), messages)]), terms }
}
