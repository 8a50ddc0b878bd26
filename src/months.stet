// Calendar months in UTC, and periods that are made of them.
import error
import time { YearMonth }

// Months are counted from January of the year 0, through the end of 9999.
const latest = 12 * 9999 + 11
pub type Month = Int where 0 <= it <= latest

fn number_of(name: YearMonth) -> Month { 12 * name.year + name.month - 1 }

pub fn name_of(month: Month) -> YearMonth { YearMonth { year: month / 12, month: month % 12 + 1 } }

pub fn month_of(at: Moment) -> Month { number_of(time.date(at).year_month()) }

pub fn start_of(month: Month) -> Moment { name_of(month).first_day().start_of_day() }

// Both ends are included.
pub data Period { first: Month, last: Month }

pub const all_time = Period { first: 0, last: latest }

pub fn Period.just(month: Month) -> Period { Period { first: month, last: month } }

pub fn Period.has(self, month: Month) -> Bool { @first <= month <= @last }

pub fn Period.touches(self, other: Period) -> Bool { @first <= other.last and other.first <= @last }

// An end of a period, as a query gives it. It's `some(none)` if it was sent with no value.
pub type End = YearMonth??

// With no first month or no last one, the period is open at that end.
pub fn Period.asked(first: End, last: End) -> Period {
  period = Period { first: month_at(first) else 0, last: month_at(last) else latest }
  error.check(period.first <= period.last, "first_month is after last_month.", code: "bad_period")
  period
}

fn month_at(end: End) -> Month? {
  name = (try end) else fail error.bad_request("Write a month as 2026-02.", code: "bad_period")
  number_of(name)
}
