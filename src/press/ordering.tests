import ../orders { Outcome }

test "a garment goes round once, and then the press rests" {
  var press = press_with([("a", "logo")])
  expect press.run() == [
    :load("a"),
    :turn,
    :print("a"),
    :turn,
    :flash("a", 4s),
    :turn,
    :cool("a", 3s),
    :turn,
    :print("a"),
    :turn,
    :unload("a"),
  ]
  expect press.departures() == [:finished("a")] and press.is_empty()
}

test "all the stations work at once, and the turn waits for the last of them" {
  var press = busy_press()
  expect press.posts.all(post => post.is_working())

  slowest = each(Place.all[..6])
  for place in Place.all[..6] {
    if place != slowest { press.answer(place) }
    expect press.orders() == []
  }

  press.answer(slowest)
  expect press.orders() == [(:drive, :turn)]
}

test "a report from the step before doesn't count" {
  var press = press_with([("a", "logo")])
  _ = press.run(:print("a"))
  for place in [Place.loader, :white, :flash, :red, :unloader] { press.answer(place) }
  press.report(Int(Place.fan), Report { number: press.last_number(:fan) - 1, outcome: :done })
  expect press.orders() == []
  press.answer(:fan)
  expect press.orders() == [(:drive, :turn)]
}

test "a turn that stops short is finished before any work" {
  var press = press_with([("a", "logo")])
  _ = press.run(:turn)
  press.answer(:drive, each(Outcome.partial, :untouched))
  expect press.run(:print("a")) == [:turn, :print("a")]
}

test "the unloader and the loader only confirm that they're clear of a passing garment" {
  (count, place) = each<(Size, Place)>((5, :unloader), (6, :loader))
  var press = press_with([("a", "dark")])
  press.run_turns(count)
  expect press.take_notices().last_items(2)
    == if count == 6 { [:turned, :lap("a", 2, 2)] } else { [:turned, :turned] }

  expect press.orders() == all_checks
  press.answer_all_but([place])
  expect press.orders() == []
  press.answer(place)
  expect press.orders() == [(:drive, :turn)]
}
