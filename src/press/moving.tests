test "a turn that's reported twice moves the garments once" {
  var press = press_with([("a", "logo")])
  _ = press.run(:turn)
  press.answer(:drive)
  press.answer(:drive)
  expect press.posts[1].garment?.id == "a"
}

test "garments leave in the queue's order, even after a rest" {
  var press = press_with([("a", "logo"), ("b", "plain")])
  _ = press.run()
  press.add("c", "plain")

  // No confirmation from before the rest counts.
  expect press.orders() == Place.all.map(place => (place, Task.check))
  for place in Place.all { press.answer(place) }
  _ = press.run()
  expect press.departures() == [:finished("a"), :finished("b"), :finished("c")]
}

test "a garment gets each lap's work, and is loaded and unloaded once" {
  var press = press_with([("a", "dark")])
  first: List<Task> = [:load("a"), :turn, :print("a"), :turn, :flash("a", 4s)]
  second: List<Task> = [
    :print("a"),
    :turn,
    :flash("a", 2500ms),
    :turn,
    :cool("a", 3s),
    :turn,
    :print("a"),
    :turn,
    :unload("a"),
  ]

  expect press.run() == first + turns(5) + second
  expect press.departures() == [:finished("a")] and press.is_empty()
}

test "the queue waits for an empty arm" {
  var press = full_press()
  expect press.run(:turn) == [:print("tee-3"), :unload("tee-2"), :turn]
  press.answer(:drive)
  rest = press.run()
  expect rest[0] == :load("tee-7") and rest.count(task => task is :turn) == 12 - 7
  expect press.departures() == finished([2, 3, 4, 5, 6, 1, 7])
}

test "a garment that's spoiled on its first lap doesn't go round again" {
  var press = press_with([("a", "dark")])
  _ = press.run(:print("a"))
  press.answer(:white, :partial)
  press.answer_all_but([:white])
  expect press.run() == turns(4) + [:reject("a")]
  expect not press.take_notices().any(notice => notice is :lap(_, _, _))
}
