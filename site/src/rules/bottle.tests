import ./clocks { starting_limits }

fn at(minute: Minute) -> Stamp { Stamp { at: minute, id: minute } }

fn amounts(bottle: Bottle) -> (Int, Int, Int) {
  (bottle.drunk_ml(), bottle.discarded_ml, bottle.remaining_ml)
}

test "a bottle is drunk in two goes, and the rest is poured away" {
  var bottle = Bottle(at(0), 1, 150)
  bottle.start(:first, at(5))
  expect amounts(bottle) == (0, 0, 150)
  bottle.finish(70, at(15))
  bottle.start(:first, at(30))
  expect bottle.finish(85, at(35)) fails :too_much
  bottle.finish(50, at(35))
  expect amounts(bottle) == (120, 0, 30)
  bottle.pour_away(at(36))
  expect amounts(bottle) == (120, 30, 0)
  expect bottle.warm(at(37)) fails :empty
}

test "nothing else happens to a bottle during a feed, and a feed ends once" {
  var bottle = Bottle(at(0), 1, 120)
  bottle.start(:first, at(1))
  expect bottle.start(:second, at(2)) fails :being_fed
  expect bottle.set_chilled(true, at(2)) fails :being_fed
  expect bottle.pour_away(at(2)) fails :being_fed
  bottle.finish(0, at(3))
  expect bottle.finish(10, at(3)) fails :not_being_fed
}

test "a bottle that was left out too long stays past its limit in the fridge" {
  var bottle = Bottle(at(0), 1, 120)
  expect not bottle.is_past(starting_limits, 119)
  bottle.set_chilled(true, at(120))
  expect bottle.is_past(starting_limits, 120) and bottle.is_past(starting_limits, 500)
  expect bottle.set_chilled(true, at(121)) fails :no_change
}

test "a bottle that was saved with no word on its age has a known one" {
  saved =
    `{"made":{"at":0,"id":0},"number":1,"made_ml":90,"discarded_ml":0,"remaining_ml":90,"marks":[]}`
  expect json.try_decode<Bottle>(saved) == Bottle(at(0), 1, 90)
}

test "saved amounts that don't add up aren't loaded" {
  saved = json.encode(Bottle(at(0), 1, 120))
  expect json.try_decode<Bottle>(saved) is not none
  expect json.try_decode<Bottle>(saved.replace(`"remaining_ml":120`, `"remaining_ml":90`)) is none
}

test "a split leaves at least 10 ml in each bottle, and is refused once a twin has started it" {
  var bottle = Bottle(at(0), 1, 90)
  expect bottle.split(9, 2, at(1)) fails :too_little
  expect bottle.split(81, 2, at(1)) fails :too_much
  second = bottle.split(80, 2, at(1))
  expect (amounts(bottle), amounts(second)) == ((0, 0, 10), (0, 0, 80))
  expect not bottle.can_be_split() and second.can_be_split()

  var sipped = second
  sipped.start(:first, at(2))
  sipped.finish(0, at(3))
  expect not sipped.can_be_split()
  expect sipped.split(40, 3, at(4)) fails :started
}

test "both halves keep all the clocks, and stay in the fridge or out of it" {
  is_chilled = each(false, true)
  var bottle = Bottle(at(0), 1, 240)
  bottle.warm(at(20))
  if is_chilled { bottle.set_chilled(true, at(30)) }
  second = bottle.split(90, 2, at(40))
  for half in [bottle, second] {
    expect Limit.all.map(limit => half.clocks().elapsed(limit, 50) else -1)
      == [50, if is_chilled { 30 } else { 50 }, 30, -1]
    expect not half.is_past(starting_limits, 79) and half.is_past(starting_limits, 80)
  }
}
