// For claims that a list of days is in order, which also says that no day is in it twice.
import time { Date }

pub spec fn dates_rise<T: Exact>(days: [T], date_of: fn(T) -> Date) -> Bool {
  every i in 0..days.size {
    every j in i + 1..days.size { date_of(days[i]) < date_of(days[j]) }
  }
}

pub proof fn filter_keeps_order<T: Exact>(days: [T], date_of: fn(T) -> Date, keeps: fn(T) -> Bool) {
  claim if dates_rise(days, date_of) { dates_rise(days.filter(keeps), date_of) }
}

pub proof fn filter_map_keeps_order<T: Exact, U: Exact>(
  days: [T],
  date_of: fn(T) -> Date,
  convert: fn(T) -> U?,
  new_date_of: fn(U) -> Date,
) {
  require every day in days {
    if convert(day) is some(made) { new_date_of(made) == date_of(day) }
  }

  claim if dates_rise(days, date_of) { dates_rise(days.filter_map(convert), new_date_of) }

  if days.size > 0 {
    filter_map_keeps_order(days[..days.size - 1], date_of, convert, new_date_of)
  }
}
