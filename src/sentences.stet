// Parts of the messages that refusals have.
import error
import time { Date }

// A message can hold numbers, but neither a Date nor its text.
pub fn date(day: Date) -> error.Sentence {
  "{day.year}-{day.month / 10}{day.month % 10}-{day.day / 10}{day.day % 10}"
}

expect date(Date { year: 2025, month: 5, day: 20 }) == "2025-05-20"
expect date(Date { year: 1970, month: 12, day: 1 }) == "1970-12-01"
