const monday = Moment.from_seconds(1_800_000_000)

// An account with a limit of 100, which used 60 on Monday and 30 on Wednesday.
fn busy_account() -> Account {
  var account = Account(100, monday)
  account.debit(60)
  account = account.at(monday + 48h)
  account.debit(10)
  account.debit(20)
  account
}

test "a debit counts for exactly 168 hours" {
  account = busy_account()
  expect account.at(monday + 168h - 1ms).available() == 10
  expect account.at(monday + 168h).available() == 70
  expect account.at(monday + 216h - 1ms).available() == 70
  expect account.at(monday + 216h).available() == 100
}

test "a clock that's set back frees nothing, and doesn't make a new debit end early" {
  var account = busy_account().at(monday - 1_000h)
  expect account.available() == 10
  account.debit(10)
  expect account.at(monday + 216h - 1ms).used() == 40
}

test "a limit can be lowered to what's used, and no further" {
  var account = busy_account()
  expect account.set_limit(89, monday + 168h - 1ms) fails LimitTooLow { used: 90 }
  account.set_limit(90, monday + 168h - 1ms)
  expect account.available() == 0
  expect account.set_limit(29, monday + 168h) fails LimitTooLow { used: 30 }
  account.set_limit(30, monday + 168h)
  expect account.available() == 0
}

test "removing a debit leaves the others, even those with the same time" {
  var account = busy_account()
  account.remove(Debit { time: monday + 48h, cents: 10 })
  expect account.used() == 80
  account.remove(Debit { time: monday, cents: 60 })
  expect account.debits.keys() == [monday + 48h] and account.used() == 20
}

test "removing a debit that has ended changes nothing" {
  var account = busy_account().at(monday + 168h)
  account.remove(Debit { time: monday, cents: 60 })
  expect account.used() == 30
}
