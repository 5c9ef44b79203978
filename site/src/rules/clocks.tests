const limits = Limits { since_made: 600, out_of_fridge: 120, since_warmed: 45, since_started: 30 }

test "time out of the fridge adds up over every trip" {
  clocks = Clocks(1000).after(:chill, 1050).after(:other, 1200).after(:chill, 1240)
  expect clocks.elapsed(:out_of_fridge, 1500) == 90
  expect clocks.elapsed(:since_made, 1500) == 500
  expect clocks.minutes_left(limits, 1500) == 100

  out_again = clocks.after(:other, 1500)
  expect out_again.minutes_left(limits, 1500) == 30
  expect not out_again.is_past(limits, 1529) and out_again.is_past(limits, 1530)
}

test "a warmed bottle runs out in the fridge, and warming it again doesn't help" {
  clocks = Clocks(0).after(:warm, 10).after(:chill, 20).after(:warm, 40).after(:chill, 41)
  expect clocks.elapsed(:since_warmed, 54) == 44
  expect not clocks.is_past(limits, 54) and clocks.has_passed(:since_warmed, limits, 55)
}

test "the first sip starts the last clock" {
  expect Clocks(0).elapsed(:since_started, 5) is none
  clocks = Clocks(0).after(:start, 5).after(:other, 10).after(:start, 20)
  expect not clocks.is_past(limits, 34) and clocks.has_passed(:since_started, limits, 35)
}

test "the clocks agree with counting minute by minute" (minutes: List<Handling?>) {
  var clocks = Clocks(0), is_in_fridge = false, out = 0
  var warm: Int? = none, started: Int? = none
  for now, handling in minutes {
    if handling is some(done) {
      clocks = clocks.after(done, now)
      if done != :split { is_in_fridge = done == :chill }
      if done == :warm { warm = warm else 0 }
      if done == :start { started = started else 0 }
    }

    expect clocks.elapsed(:since_made, now) == now and clocks.elapsed(:out_of_fridge, now) == out
    expect clocks.elapsed(:since_warmed, now) == warm
    expect clocks.elapsed(:since_started, now) == started

    if not is_in_fridge { out += 1 }
    (warm, started) = (warm.map(n => n + 1), started.map(n => n + 1))
  }
}
