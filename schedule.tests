import ./calendar { Weekday }

// 2027-01-07 is a Thursday.
fn january(day: time.Day) -> Date { Date { year: 2027, month: 1, day } }

// Qatar's weekend is Friday and Saturday, and Nepal's is Saturday.
fn usual() -> Schedule {
  Schedule {
    business_days: Calendar { weekend: [:friday, :saturday] },
    pickup_days: Calendar { weekend: [:saturday] },
  }
}

fn arrival(schedule: Schedule, sent: Date) -> Date? {
  timelines(schedule, sent, 1).first()?.arrives
}

test "an instant transfer arrives on the day that it's sent" {
  expect arrival(usual(), january(7)) == january(7)
}

test "a transfer that is sent at the weekend waits to be accepted" {
  expect arrival(usual(), january(each(8, 9, 10))) == january(10)
}

test "each step waits for its own office, and the trip home waits for none" {
  schedule = Schedule {
    business_days: Calendar { weekend: [:friday, :saturday], holidays: [january(11)] },
    processing_days: 3,
    pickup_days: Calendar { weekend: [:saturday], holidays: [january(14), january(13)] },
    trip_days: 1,
  }

  expect timelines(schedule, january(7), 1).first() == Timeline {
    accepted: january(7),
    ready: january(13),
    collected: january(15),
    arrives: january(16),
  }
}

test "each weekday closes its own day" {
  (closed, day) = each(
    (Weekday.monday, 4),
    (:tuesday, 5),
    (:wednesday, 6),
    (:thursday, 7),
    (:friday, 8),
    (:saturday, 9),
    (:sunday, 10),
  )

  schedule = Schedule { business_days: Calendar {}, pickup_days: Calendar { weekend: [closed] } }
  expect arrival(schedule, january(day)) == january(day + 1)
}

test "there is no arrival after the last date" {
  last = Date { year: 9999, month: 12, day: 31 }
  always_open = Schedule { business_days: Calendar {}, pickup_days: Calendar {} }
  expect arrival(always_open, last) == last
  expect arrival(Schedule { ..always_open, processing_days: 1 }, last) is none
  expect arrival(Schedule { ..always_open, trip_days: 1 }, last) is none
  expect arrival(Schedule { ..usual(), processing_days: 1 << 56 }, january(7)) is none
}

test "both legs of the trip have to fit before the last date" {
  last = Date { year: 9999, month: 12, day: 31 }
  schedule = Schedule { business_days: Calendar {}, pickup_days: Calendar {}, trip_days: 1 }
  expect arrival(schedule, last.with_day(29)) == last
  expect arrival(schedule, last.with_day(30)) is none
  expect arrival(Schedule { ..schedule, trip_days: 1 << 56 }, january(7)) is none
}

test "transfers fill the business days in order, and each takes its own processing days" {
  schedule = Schedule { ..usual(), processing_days: 1, transfers_per_day: 2 }
  all = timelines(schedule, january(6), 5)
  expect all.map(dates => dates.accepted.day) == [6, 6, 7, 7, 10]
  expect all.map(dates => dates.ready.day) == [7, 7, 10, 10, 11]
}

test "the transfers that would arrive after the last date are left out" {
  sent = Date { year: 9999, month: 12, day: 29 }
  schedule = Schedule { business_days: Calendar {}, pickup_days: Calendar {}, transfers_per_day: 2 }
  expect timelines(schedule, sent, 10).size == 6
  expect timelines(Schedule { ..schedule, processing_days: 2 }, sent, 10).size == 2
  expect timelines(Schedule { ..schedule, trip_days: 1 }, sent, 10).size == 4
}

type FewDays = Int where 0 <= it <= 10

test "the dates are those on a list of the open days" (
  weekend: [Weekday; 3],
  holidays: List<time.Day>,
  processing_days: FewDays,
  trip_days: FewDays,
  day: time.Day,
  per_day: TransferCount,
  count: TransferCount,
) {
  sent = january(day)
  business_days = Calendar { weekend: copy weekend[..] }
  pickup_days = Calendar { holidays: holidays.map(each => january(each)) }
  days = sent.through(Date { year: 2027, month: 6, day: 1 })
  worked = days.filter(date => not weekend.has(Weekday.all[date.weekday() - 1]))
  turns = worked.flat_map(date => List.filled(per_day, date))
  there = days[trip_days..]
  var expected = List<Timeline>()
  for accepted in turns[..count] {
    ready = worked.filter(date => date >= accepted)[processing_days]
    after = there.filter(date => date >= ready and (date.month > 1 or not holidays.has(date.day)))
    arrives = after[0].plus_days(trip_days) else panic("that is in 2027")
    expected.push(Timeline { accepted, ready, collected: after[0], arrives })
  }

  schedule = Schedule {
    business_days,
    processing_days,
    pickup_days,
    trip_days,
    transfers_per_day: per_day,
  }

  expect timelines(schedule, sent, count) == expected
}
