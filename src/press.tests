import ./samples { at, small_layout }

table Place {
  loader
  white
  flash
  fan
  red
  unloader
  drive
}

fn press_with(garments: [(Name, Name)]) -> Press {
  var press = Press.new(small_layout())
  for (id, job) in garments { press.add(id, job) }
  press
}

fn Press.orders(edit self) -> List<(Place, Task)> {
  var orders = List<(Place, Task)>()
  while @next_order(at(0s)) is some((place, order)) { orders.push((Place.all[place], order.task)) }
  orders
}

fn Press.last_number(self, place: Place) -> Int {
  if place is :drive { @drive.last_number } else { @posts[Int(place)].machine.last_number }
}

fn Press.answer(edit self, place: Place, outcome: Outcome = :done, heat: Duration = 0s) {
  @report(Int(place), Report { number: @last_number(place), outcome, heat })
}

// Does every order until one has the task `last`, and leaves that round's orders unanswered.
// Returns all the tasks but the checks.
fn Press.run(edit self, last: Task? = none) -> List<Task> {
  var tasks = List<Task>()
  loop {
    orders = @orders()
    tasks.append(orders.map(order => order.1).filter(task => task is not :check))
    if orders.is_empty() or orders.any(order => order.1 == last) { return tasks }
    for (place, _) in orders { @answer(place) }
  }
}

fn Press.departures(edit self) -> List<Notice> {
  @take_notices().filter(notice => notice is :finished(_) | :rejected(_, _))
}

test "a garment goes round once, and then the press rests" {
  var press = press_with([("a", "logo")])
  expect press.run() == [
    :load("a"),
    :turn,
    :print("a"),
    :turn,
    :flash("a", 4s),
    :turn,
    :cool("a", 3s),
    :turn,
    :print("a"),
    :turn,
    :unload("a"),
  ]
  expect press.departures() == [:finished("a")] and press.is_empty()
}

test "all the stations work at once, and the turn waits for the last of them" {
  var press = press_with(["a", "b", "c", "d", "e", "f"].map(id => (id, "logo")))
  _ = press.run(:unload("a"))
  expect press.posts.all(post => post.is_working())

  slowest = each(Place.all[..6])
  for place in Place.all[..6] {
    if place != slowest { press.answer(place) }
    expect press.orders() == []
  }

  press.answer(slowest)
  expect press.orders() == [(:drive, :turn)]
}

test "a report from the step before doesn't count" {
  var press = press_with([("a", "logo")])
  _ = press.run(:print("a"))
  for place in [Place.loader, :white, :flash, :red, :unloader] { press.answer(place) }
  press.report(Int(Place.fan), Report { number: press.last_number(:fan) - 1, outcome: :done })
  expect press.orders() == []
  press.answer(:fan)
  expect press.orders() == [(:drive, :turn)]
}

test "a turn that's reported twice moves the garments once" {
  var press = press_with([("a", "logo")])
  _ = press.run(:turn)
  press.answer(:drive)
  press.answer(:drive)
  expect press.posts[1].garment?.id == "a"
}

test "a turn that stops short is finished before any work" {
  var press = press_with([("a", "logo")])
  _ = press.run(:turn)
  press.answer(:drive, each(Outcome.partial, :untouched))
  expect press.run(:print("a")) == [:turn, :print("a")]
}

test "garments leave in the queue's order, even after a rest" {
  var press = press_with([("a", "logo"), ("b", "plain")])
  _ = press.run()
  press.add("c", "plain")
  expect press.orders().size == 7  // No confirmation from before the rest counts.
  for place in Place.all { press.answer(place) }
  _ = press.run()
  expect press.departures() == [:finished("a"), :finished("b"), :finished("c")]
}

test "a garment needs a known job, and an id that's free" {
  var press = press_with([("a", "logo")])
  expect press.add("b", "tie-dye") fails :no_such_job("tie-dye")
  expect press.add("a", "plain") fails :id_in_use("a")
  _ = press.run()
  expect press.add("a", "plain") succeeds
}
