import ../orders { Outcome }
import ../samples { at }

// --- add ---

test "a garment needs a known job, and an id that's free" {
  var press = press_with([("a", "logo")])
  expect press.add("b", "tie-dye") fails :no_such_job("tie-dye")
  expect press.add("a", "plain") fails :id_in_use("a")
  _ = press.run()
  expect press.add("a", "plain") succeeds
}

test "a rejected garment's id can be used again" {
  var press = busy_press()
  press.answer(:white, :partial)
  press.answer_all_but([:white])
  expect press.add("e", "logo") fails :id_in_use("e")
  _ = press.run()
  expect press.add("e", "logo") succeeds
}

// --- cancel ---

fn three_tees() -> Press {
  press_with(["tee-1", "tee-2", "tee-3"].map(id => (id, "plain")))
}

fn loads_and_turns(tasks: [Task]) -> List<Task> { tasks.filter(task => task is :load(_) | :turn) }

test "the queue closes up behind a canceled garment" {
  var press = three_tees()
  _ = press.run(:load("tee-1"))
  press.cancel("tee-2")
  expect press.cancel("tee-2") fails :not_queued("tee-2")
  press.answer_all_but([])
  expect loads_and_turns(press.run()) == turns(1) + [:load("tee-3")] + turns(5)
  expect press.departures() == finished([1, 3]) and press.leftovers() == []
}

test "when the only garment at the press is canceled, a jam stays, and the next needs no turn" {
  var press = three_tees()
  _ = press.orders()
  press.jam(:loader)
  press.cancel("tee-1")
  expect press.orders() == [] and press.is_jammed()
  press.clear_jam(at(1m))
  press.answer_all_but([])
  expect loads_and_turns(press.run()) == [Task.load("tee-2"), :turn, :load("tee-3")] + turns(5)
  expect press.departures() == finished([2, 3])
}

test "the arm of a garment that's canceled at the loader goes on empty" {
  var press = three_tees()
  _ = press.run(:turn)
  press.jam(:loader)
  press.answer(:drive)
  press.cancel("tee-2")
  press.clear_jam(at(1m))
  expect loads_and_turns(press.run()) == turns(1) + [:load("tee-3")] + turns(5)
  expect press.departures() == finished([1, 3])
}

test "a garment that's canceled during a stop isn't listed" {
  var press = three_tees()
  press.run_turns(1)
  press.stop()
  if each(false, true) { _ = press.orders() }  // This takes tee-2 back from the loader.
  press.cancel("tee-2")
  press.answer_all_but([])
  _ = press.run()
  expect press.departures() == finished([1]) and press.leftovers() == [:unstarted("tee-3", "plain")]
}

test "a garment that's aboard can't be canceled, even as it passes the loader" {
  var press = press_with([("tee-1", "dark")])
  press.run_turns(each(1..=11))
  var undisturbed = copy press
  expect press.cancel("tee-1") fails :already_aboard("tee-1")
  expect press.run() == undisturbed.run() and press.take_notices() == undisturbed.take_notices()
  expect press.cancel("tee-1") fails :not_queued("tee-1")
}

test "once its load is ordered, a garment can only be canceled if that's known to be untouched" {
  var press = three_tees()
  _ = press.run(:load("tee-2"))
  press.jam(:loader)
  expect press.cancel("tee-2") fails :being_loaded("tee-2")

  outcome = each(Outcome.untouched, :partial, :unknown)
  press.answer(:loader, outcome)
  if outcome is not :untouched {
    expect press.cancel("tee-2") fails :needs_inspection("loader")
    if each(false, true) { press.spoil("tee-2") }
    press.record_finding("loader", :untouched)
  }

  press.cancel("tee-2")
  press.clear_jam(at(1m))
  press.answer_all_but([])
  expect loads_and_turns(press.run()) == turns(1) + [:load("tee-3")] + turns(5)
  expect press.departures() == finished([1, 3])
}

test "a lost connection that held up a canceled garment isn't held against a later one" {
  var press = press_with([("a", "plain")])
  _ = press.orders()
  press.reconnect(:fan, at(0s))
  press.cancel("a")
  press.answer_all_but([])

  press.add("b", "plain")
  _ = press.orders()
  press.reconnect(:fan, at(1h))
  expect not press.is_jammed()
  press.reconnect(:fan, at(1h + 30s))
  expect press.take_notices().last() == :jam("fan", :dropping)
}

// --- spoil ---

test "during a jam, the operator can reject a garment that's aboard" {
  var press = busy_press()
  expect press.spoil("c") fails :not_jammed
  expect press.clear_jam(at(0s)) fails :not_jammed
  press.jam(:fan)
  expect press.spoil("z") fails :not_aboard("z")
  expect press.spoil("f") fails :not_aboard("f")
  press.spoil("c")

  press.answer_all_but([])
  press.clear_jam(at(1m))
  expect not press.run().has(:print("c"))
  expect press.departures() == [
    :finished("a"),
    :finished("b"),
    :rejected("c", :seen_by_operator),
    :finished("d"),
    :finished("e"),
    :finished("f"),
  ]
}

test "a garment can be spoiled while its unload is awaited, and only `done` calls the operator" {
  var press = busy_press()
  press.jam(each(Place.fan, :unloader))
  press.spoil("a")
  _ = press.take_notices()

  outcome = each(Outcome.all)
  press.answer(:unloader, outcome)
  press.answer_all_but([:unloader])
  if outcome is :partial | :unknown { press.record_finding("unloader", each(Finding.all)) }
  press.clear_jam(at(1m))
  expect not press.run().has(:unload("a"))

  notices = press.take_notices()
  expect notices.has(:rejected("a", :seen_by_operator)) and not notices.has(:finished("a"))
  expect notices.has(:jam("unloader", :misplaced("a"))) == (outcome is :done)
}

test "a garment that's spoiled again on its way to the rejects calls nobody" {
  var press = press_with([("a", "logo")])
  _ = press.run(:print("a"))
  press.answer(:white, :partial)
  press.answer_all_but([:white])
  _ = press.run(:reject("a"))
  press.jam(:fan)
  press.spoil("a")
  press.answer(:unloader)
  expect press.take_notices().last() == :rejected("a", :half_printed("white"))
}

test "a garment that's ruined as it's loaded or unloaded can be rejected" {
  (place, id) = each<(Place, Name)>((:loader, "f"), (:unloader, "a"))
  var press = busy_press()
  press.answer_all_but([place])
  press.answer(place, each(Outcome.partial, :unknown))
  expect press.spoil(id) succeeds
  press.record_finding(press.name(Int(place)), each(Finding.all))
  press.clear_jam(at(1m))
  expect not press.run().has(:print(id))

  departures = press.departures()
  expect departures.size == 6 and departures.has(:rejected(id, :seen_by_operator))
}

test "a passing garment can be spoiled, and is rejected when it's next at the unloader" {
  (count, turns_left) = each<(Size, Size)>((5, 0), (6, 5))
  var press = press_with([("a", "dark")])
  press.run_turns(count)
  if each(false, true) { expect press.orders() == all_checks }
  press.jam(:red)
  press.spoil("a")
  press.clear_jam(at(1m))
  press.answer_all_but([])
  expect press.run() == turns(turns_left) + [:reject("a")]
  expect press.departures() == [:rejected("a", :seen_by_operator)]
}

// Returns a press whose dark garment is at the unloader, and whose sixth turn a jam has halted.
fn press_halted_at_unloader() -> Press {
  var press = press_with([("a", "dark")])
  press.run_turns(5)
  _ = press.run(:turn)
  press.jam(:red)
  _ = press.take_notices()
  press
}

test "a garment that's spoiled at the unloader rides round, just if the carousel has left" {
  outcome = each(Outcome.done, :partial, :untouched)
  var press = press_halted_at_unloader()

  // The drive's report comes before the two commands, between them or after them.
  when = each(0..3)
  if when == 0 { press.answer(:drive, outcome) }
  press.spoil("a")
  if when == 1 { press.answer(:drive, outcome) }
  press.clear_jam(at(1m))
  if when == 2 {
    expect press.orders() == []
    press.answer(:drive, outcome)
  }

  turns_left = match outcome {
    :untouched => 0
    :done => 5
    else => 6
  }

  expect press.run() == turns(turns_left) + [:reject("a")]
  notices = press.take_notices()
  expect notices.last() == :rejected("a", :seen_by_operator)
  expect notices.has(:lap("a", 2, 2)) == (outcome is :done and when == 0)
}

test "a retry that never began doesn't put the carousel back at the unloader" {
  var press = press_halted_at_unloader()
  press.answer(:drive, :partial)
  press.spoil("a")
  press.clear_jam(at(1m))
  expect press.run(:turn) == [:turn]
  press.answer(:drive, :untouched)
  expect press.run() == turns(6) + [:reject("a")]
}

test "the operator's finding on a turn says where a spoiled garment is" {
  (outcome, finding, turns_left) = each<(Outcome, Finding, Size)>(
    (:unknown, :untouched, 0),
    (:unknown, :done, 5),
    (:partial, :done, 5),
  )
  var press = press_halted_at_unloader()
  press.answer(:drive, outcome)
  press.spoil("a")
  press.record_finding("drive", finding)
  press.clear_jam(at(1m))
  expect press.run() == turns(turns_left) + [:reject("a")]
}

// --- found ---

test "a print in doubt waits for the operator's finding" {
  var press = busy_press()
  press.answer_all_but([:red])
  press.answer(:red, :unknown)
  expect press.clear_jam(at(1m)) fails :needs_inspection("red")
  expect press.record_finding("white", :done) fails :nothing_to_find("white")

  finding = each(Finding.all)
  press.record_finding("red", finding)
  press.clear_jam(at(1m))
  expect press.run(:turn).has(:print("b")) == (finding is :untouched)
}

// Returns a press whose station has left that work untouched until it has used up its retries.
fn press_failing_at(place: Place, task: Task) -> Press {
  var press = press_with([("a", "logo")])
  for _ in 0..3 {
    _ = press.run(task)
    press.answer(place, :untouched)
  }

  expect press.take_notices().last() == :jam(press.name(Int(place)), :failing)
  press
}

test "a flash that's found done after its retries adds no heat, and leaves the jam" {
  var press = press_failing_at(:flash, :flash("a", 4s))
  press.record_finding("flash", :done)
  expect press.take_notices() == [:worked("a", "flash")] and press.is_jammed()
  expect press.posts[Int(Place.flash)].garment?.heat == 0s
}

test "no other work that keeps failing can be found done, and nor can a spoiled garment's" {
  (place, task) =
    each<(Place, Task)>((:white, :print("a")), (:fan, :cool("a", 3s)), (:flash, :flash("a", 4s)))
  var press = press_failing_at(place, task)
  if place is :flash { press.spoil("a") }
  name = press.name(Int(place))
  expect press.record_finding(name, :done) fails :nothing_to_find(name)
}

test "a turn in doubt waits for the operator's finding" {
  var press = press_with([("a", "logo")])
  _ = press.run(:turn)
  press.answer(:drive, :unknown)
  expect press.clear_jam(at(1m)) fails :needs_inspection("drive")

  finding = each(Finding.all)
  press.record_finding("drive", finding)
  press.clear_jam(at(1m))
  expect press.run(:print("a")).has(:turn) == (finding is :untouched)
}

test "a turn can be found done just in a jam, once it has stopped short and isn't under way" {
  var press = press_with([("a", "logo")])
  _ = press.run(:turn)
  press.jam(:red)
  expect press.record_finding("drive", :done) fails :nothing_to_find("drive")
  press.answer(:drive, :untouched)
  expect press.record_finding("drive", :done) fails :nothing_to_find("drive")

  press.clear_jam(at(0s))
  _ = press.run(:turn)
  press.answer(:drive, :partial)
  expect press.record_finding("drive", :done) fails :nothing_to_find("drive")  // There's no jam.
  _ = press.run(:turn)
  press.jam(:red)
  expect press.record_finding("drive", :done) fails :nothing_to_find("drive")

  // This try never began, so the carousel is still where the one before left it.
  press.answer(:drive, :untouched)
  expect press.record_finding("drive", :untouched) fails :nothing_to_find("drive")
  expect press.record_finding("drive", :done) succeeds
  expect press.record_finding("drive", :done) fails :nothing_to_find("drive")
  press.clear_jam(at(0s))
  expect press.run(:turn) == [:print("a"), :turn]
}

test "a turn that's finished by hand carries a garment round" {
  var press = press_with([("a", "dark")])
  press.run_turns(5)
  press.add("b", "plain")
  _ = press.run(:turn)
  press.jam(:red)
  press.answer(:drive, each(Outcome.partial, :unknown))
  press.record_finding("drive", :done)
  expect press.take_notices().last_items(2) == [:turned, :lap("a", 2, 2)]
  press.clear_jam(at(1m))
  expect press.run(:print("a")) == [:turn, :load("b"), :print("a")]
}

// --- stop ---

test "a stop finishes what's aboard, and loads nothing more" {
  var press = press_with([("a", "logo"), ("b", "plain"), ("c", "logo")])
  _ = press.run(:load("b"))
  press.stop()
  expect press.add("d", "plain") fails :stopping
  expect press.ending(has_operator: true) is none

  // The loader already has the order for "b", so it's aboard unless that never began.
  outcome = each(Outcome.done, :untouched)
  press.answer(:loader, outcome)
  press.answer_all_but([:loader])
  expect not press.run().any(task => task is :load(_))
  expect press.ending(has_operator: true) == :finished
  if outcome is :done {
    expect press.departures() == [:finished("a"), :finished("b")]
    expect press.leftovers() == [:unstarted("c", "logo")]
  } else {
    expect press.departures() == [:finished("a")]
    expect press.leftovers() == [:unstarted("b", "plain"), :unstarted("c", "logo")]
  }
}

test "a stop during a jam waits for the operator" {
  var press = busy_press()
  press.answer_all_but([])
  press.jam(:red)
  press.stop()
  expect press.orders() == [] and press.ending(has_operator: true) is none
  press.clear_jam(at(1m))
  _ = press.run()
  expect press.departures().size == 6 and press.ending(has_operator: true) == :finished
}

test "after a stop, a garment that's passing the loader gets all of its laps" {
  var press = full_press()
  press.stop()
  expect press.run().count(task => task is :turn) == 11 - 6
  expect press.departures() == finished([2, 3, 4, 5, 6, 1])
  expect press.leftovers() == [:unstarted("tee-7", "plain")]
}
