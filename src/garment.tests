import ./samples { fan, flash, loader, logo, plain, red, shirt, unloader, white }

test "a garment gets just its job's work" {
  expect shirt(plain).task_at(loader) == :load("a")
  expect [white, flash, fan].all(station => shirt(plain).task_at(station) is none)
  expect shirt(plain).task_at(red) == :print("a")
  expect shirt(plain).task_at(unloader) == :unload("a")
  expect shirt(logo).task_at(flash) == :flash("a", 4s)
  expect shirt(logo).task_at(fan) == :cool("a", 3s)
}

test "a print is only due again if it never began" {
  outcome = each(Outcome.done, :partial, :untouched)
  var garment = shirt(logo)
  garment.record(white, outcome, 0s)
  expect (garment.task_at(white) is not none) == (outcome is :untouched)
}

test "a half-printed garment gets no more work, and is rejected" {
  var garment = shirt(logo)
  garment.record(white, :partial, 0s)
  expect garment.damage == :half_printed("white")
  expect [flash, fan, red].all(station => garment.moved_on().task_at(station) is none)
  expect garment.moved_on().task_at(unloader) == :reject("a")
}

test "an interrupted flash resumes for the time that's left" {
  var garment = shirt(logo)
  garment.record(flash, :partial, 1500ms)
  expect garment.task_at(flash) == :flash("a", 2500ms)
  garment.record(flash, :partial, 2500ms)
  expect garment.task_at(flash) is none and not garment.is_spoiled()
}

test "heat adds up over the tries, and only spoils beyond the limit" {
  (more, damage) = each<(Duration, Damage?)>((5000ms, none), (5001ms, :overheated("flash")))
  var garment = shirt(logo)
  garment.record(flash, :partial, 3s)
  garment.record(flash, each(Outcome.done, :partial), more)
  expect garment.damage == damage
}

test "heat counts toward the limit of a job that doesn't use the station" {
  var garment = shirt(Job { ..plain, heat_limit_ms: 1000 })
  garment.absorb(flash, 1000ms)
  expect not garment.is_spoiled() and not garment.is_done
  garment.absorb(flash, 1ms)
  expect garment.damage == :overheated("flash")
}

test "the next flash station starts afresh" {
  var garment = shirt(logo)
  garment.record(flash, :done, 7s)
  expect garment.moved_on().task_at(flash) == :flash("a", 4s)
}

test "interrupted cooling spoils nothing" {
  var garment = shirt(logo)
  garment.record(fan, :partial, 0s)
  expect garment.task_at(fan) == :cool("a", 3s)
}
