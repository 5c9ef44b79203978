import ./clocks { starting_limits }
import ./minutes { Stamp }

fn at(minute: Minute) -> Stamp { Stamp { at: minute, id: minute } }

fn chilled(made_at: Minute, number: Int) -> Bottle {
  var bottle = Bottle(at(made_at), number, 120)
  bottle.set_chilled(true, at(made_at))
  bottle
}

test "the bottle that runs out soonest comes first, until it has run out" {
  bottles = [chilled(100, 1), chilled(50, 2), Bottle(at(300), 3, 120)]
  expect suggest(bottles, :first, starting_limits, 419) == 2
  expect suggest(bottles, :first, starting_limits, 420) == 1
  expect suggest(bottles, :first, starting_limits, 1490) == 0
  expect suggest(bottles, :first, starting_limits, 1540) is none
  expect suggest([], :first, starting_limits, 0) is none
}

test "a tie goes to the bottle that was logged first" {
  expect suggest([chilled(0, 1), chilled(0, 2)], :second, starting_limits, 5) == 0
}

test "what one twin left is offered to that twin alone, and not during the feed" {
  var bottles = [chilled(0, 1), chilled(0, 2)]
  bottles[1].start(:second, at(10))
  expect suggest(bottles, :second, starting_limits, 15) == 0
  bottles[1].finish(40, at(20))
  expect suggest(bottles, :second, starting_limits, 25) == 1
  expect suggest(bottles, :first, starting_limits, 25) == 0
}

test "a bottle from the future isn't suggested" {
  expect suggest([chilled(9000, 1)], :first, starting_limits, 8999) is none
}

test "a number is used again twelve hours after its bottle was emptied" {
  var bottles = [chilled(0, 1), chilled(0, 2)]
  bottles[0].pour_away(at(10))
  expect free_number(bottles, 729) == 3
  expect free_number(bottles, 730) == 1
}
