// 2027-01-07 is a Thursday.
fn january(day: time.Day) -> Date { Date { year: 2027, month: 1, day } }

// Qatar's weekend is Friday and Saturday, and Nepal's is Saturday.
fn usual() -> Schedule {
  Schedule {
    business_days: Calendar { weekend: [:friday, :saturday] },
    pickup_days: Calendar { weekend: [:saturday] },
  }
}

fn arrival(schedule: Schedule, sent: Date) -> Date? { timeline(schedule, sent)?.arrives }

test "an instant transfer arrives on the day that it's sent" {
  expect arrival(usual(), january(7)) == january(7)
}

test "a transfer that is sent at the weekend waits to be accepted" {
  expect arrival(usual(), january(each(8, 9, 10))) == january(10)
}

test "each step waits for its own office, and the trip home waits for none" {
  schedule = Schedule {
    business_days: Calendar { weekend: [:friday, :saturday], holidays: [january(11)] },
    processing_days: 3,
    pickup_days: Calendar { weekend: [:saturday], holidays: [january(14), january(13)] },
    trip_days: 1,
  }

  expect timeline(schedule, january(7)) == Timeline {
    accepted: january(7),
    ready: january(13),
    collected: january(15),
    arrives: january(16),
  }
}

test "each weekday closes its own day" {
  (closed, day) = each(
    (Weekday.monday, 4),
    (:tuesday, 5),
    (:wednesday, 6),
    (:thursday, 7),
    (:friday, 8),
    (:saturday, 9),
    (:sunday, 10),
  )

  schedule = Schedule { business_days: Calendar {}, pickup_days: Calendar { weekend: [closed] } }
  expect arrival(schedule, january(day)) == january(day + 1)
}

test "there is no arrival after the last date" {
  last = Date { year: 9999, month: 12, day: 31 }
  always_open = Schedule { business_days: Calendar {}, pickup_days: Calendar {} }
  expect arrival(always_open, last) == last
  expect arrival(Schedule { ..always_open, processing_days: 1 }, last) is none
  expect arrival(Schedule { ..always_open, trip_days: 1 }, last) is none
  expect arrival(Schedule { ..usual(), processing_days: 1 << 56 }, january(7)) is none
}

test "both legs of the trip have to fit before the last date" {
  last = Date { year: 9999, month: 12, day: 31 }
  schedule = Schedule { business_days: Calendar {}, pickup_days: Calendar {}, trip_days: 1 }
  expect arrival(schedule, last.with_day(29)) == last
  expect arrival(schedule, last.with_day(30)) is none
  expect arrival(Schedule { ..schedule, trip_days: 1 << 56 }, january(7)) is none
}

type FewDays = Int where 0 <= it <= 10

test "the dates are those on a list of the open days" (
  weekend: [Weekday; 3],
  holidays: List<time.Day>,
  processing_days: FewDays,
  trip_days: FewDays,
  day: time.Day,
) {
  sent = january(day)
  business_days = Calendar { weekend: copy weekend[..] }
  pickup_days = Calendar { holidays: holidays.map(each => january(each)) }
  days = sent.through(Date { year: 2027, month: 6, day: 1 })
  worked = days.filter(date => not weekend.has(Weekday.all[date.weekday() - 1]))
  ready = worked[processing_days]
  there = days[trip_days..]
  after = there.filter(date => date >= ready and (date.month > 1 or not holidays.has(date.day)))
  arrives = after[0].plus_days(trip_days) else panic("that is in 2027")

  expect timeline(Schedule { business_days, processing_days, pickup_days, trip_days }, sent)
    == Timeline { accepted: worked[0], ready, collected: after[0], arrives }
}
