import ./samples { at, fan, flash, logo, patience, shirt, unloader, white }

// Returns a post that has passed its first check, and has just been brought the garment.
fn post_with(station: Station, take garment: Garment?) -> Post {
  var post = Post.new(station)
  expect post.order() == :check
  _ = post.answer(:done)
  _ = post.exchange(garment)
  post
}

fn Post.order(edit self) -> Task {
  if @machine.task is not none { panic("it already has an order") }
  @next_order(at(0s), patience.timeout, is_between_stops: false).task
}

fn Post.lets_carousel_turn(self) -> Bool { @is_ready(is_between_stops: false) }

fn Post.answer(edit self, outcome: Outcome, heat: Duration = 0s) -> Notice? {
  @report(Report { number: @machine.last_number, outcome, heat }, patience)
}

test "a station with an empty arm still has to confirm that it's clear" {
  var post = post_with(white, none)
  expect not post.lets_carousel_turn() and post.order() == :check
  expect post.answer(:done) is none and post.lets_carousel_turn()
}

test "a print that never began is ordered again, after a check" {
  var post = post_with(white, shirt(logo))
  expect post.order() == :print("a")
  expect post.answer(:untouched) is none
  expect post.order() == :check
  expect post.answer(:done) is none and not post.lets_carousel_turn()
  expect post.order() == :print("a")
  expect post.answer(:done) == :worked("a", "white") and post.lets_carousel_turn()
}

test "half a print isn't ordered again" {
  var post = post_with(white, shirt(logo))
  _ = post.order()
  expect post.answer(:partial) == :spoiled("a", :half_printed("white"))
  expect not post.lets_carousel_turn() and post.order() == :check
  expect post.answer(:done) is none and post.lets_carousel_turn()
}

test "a lost connection takes back a confirmation, but not the work" {
  var post = post_with(white, shirt(logo))
  _ = post.order()
  _ = post.answer(:done)
  post.notify(:disconnected, at(1s), patience)
  expect not post.lets_carousel_turn() and post.order() == :check
  expect post.answer(:done) is none and post.lets_carousel_turn()
}

test "a flash is overdue halfway to the limit, and other work after the timeout" {
  (station, deadline) = each((flash, 6s), (fan, 13s), (white, 10s))
  var post = post_with(station, shirt(logo))
  _ = post.order()
  expect post.machine.wait?.deadline == at(deadline)
}

test "the unloader empties the arm" {
  var good = post_with(unloader, shirt(logo))
  expect good.order() == :unload("a")
  expect good.answer(:done) == :finished("a") and good.garment is none

  var torn = shirt(logo)
  torn.spoil(:seen_by_operator)
  var bad = post_with(unloader, torn)
  expect bad.order() == :reject("a")
  expect bad.answer(:done) == :rejected("a", :seen_by_operator) and bad.garment is none
}
