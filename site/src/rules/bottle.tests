import ./clocks { starting_limits }

fn at(minute: Minute) -> Stamp { Stamp { at: minute, id: minute } }

fn amounts(bottle: Bottle) -> (Int, Int, Int) {
  (bottle.drunk_ml(), bottle.discarded_ml, bottle.remaining_ml)
}

test "a bottle is drunk in two goes, and the rest is poured away" {
  var bottle = Bottle(at(0), 1, 150)
  bottle.start(:first, at(5))
  expect amounts(bottle) == (0, 0, 150)
  bottle.finish(70, at(15))
  bottle.start(:first, at(30))
  expect bottle.finish(85, at(35)) fails :too_much
  bottle.finish(50, at(35))
  expect amounts(bottle) == (120, 0, 30)
  bottle.pour_away(at(36))
  expect amounts(bottle) == (120, 30, 0)
  expect bottle.warm(at(37)) fails :empty
}

test "nothing else happens to a bottle during a feed, and a feed ends once" {
  var bottle = Bottle(at(0), 1, 120)
  bottle.start(:first, at(1))
  expect bottle.start(:second, at(2)) fails :being_fed
  expect bottle.set_chilled(true, at(2)) fails :being_fed
  expect bottle.pour_away(at(2)) fails :being_fed
  bottle.finish(0, at(3))
  expect bottle.finish(10, at(3)) fails :not_being_fed
}

test "a bottle that was left out too long stays past its limit in the fridge" {
  var bottle = Bottle(at(0), 1, 120)
  expect not bottle.is_past(starting_limits, 119)
  bottle.set_chilled(true, at(120))
  expect bottle.is_past(starting_limits, 120) and bottle.is_past(starting_limits, 500)
  expect bottle.set_chilled(true, at(121)) fails :no_change
}

test "a bottle that was saved with no word on its age has a known one" {
  saved =
    `{"made":{"at":0,"id":0},"number":1,"made_ml":90,"discarded_ml":0,"remaining_ml":90,"marks":[]}`
  expect json.try_decode<Bottle>(saved) == Bottle(at(0), 1, 90)
}

test "saved amounts that don't add up aren't loaded" {
  saved = json.encode(Bottle(at(0), 1, 120))
  expect json.try_decode<Bottle>(saved) is not none
  expect json.try_decode<Bottle>(saved.replace(`"remaining_ml":120`, `"remaining_ml":90`)) is none
}
