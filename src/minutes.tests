import time { Date }

fn february(day: Int) -> Day { Date.of(2027, 2, day) else panic("that isn't a date") }

test required_minutes {
  60, 5     => 60
  60, 4     => 48
  32, 4     => 26
  31, 1     => 7
  1, 1      => 1
  60, 0     => 0
  0, 5      => 0
  10_080, 5 => 10_080
}

test "a week with no sessions is short by all that it requires" {
  expect balance(february(1), 60, [february(2)], [])
    == Balance { required: 48, delivered: 0, credited: 0, uncredited: 0, shortfall: 48 }
}

test "a makeup credits the week that it names, up to its shortfall, and not its own" {
  sessions = [
    Session { date: february(9), minutes: 30, makeup_for: february(1) },
    Session { date: february(7), minutes: 40 },
  ]
  expect balance(february(1), 60, [], sessions)
    == Balance { required: 60, delivered: 40, credited: 20, uncredited: 10, shortfall: 0 }
  expect balance(february(8), 60, [], sessions)
    == Balance { required: 60, delivered: 0, credited: 0, uncredited: 0, shortfall: 60 }
}

test "extra minutes in one week don't cover another" {
  sessions = [Session { date: february(1), minutes: 120 }]
  expect balance(february(1), 60, [], sessions).shortfall == 0
  expect balance(february(8), 60, [], sessions).shortfall == 60
}
