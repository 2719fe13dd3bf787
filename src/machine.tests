import ./orders { Outcome }
import ./samples { at, patience }

fn working_on(task: Task) -> Machine {
  var machine = Machine.new()
  _ = machine.give(task, at(10s))
  machine
}

fn Machine.answer(edit self, outcome: Outcome) -> Task? {
  @report(Report { number: @last_number, outcome }, patience)
}

fn Machine.reminder_at(edit self, elapsed: Duration) -> Reminder? {
  @tick(at(elapsed), patience)
  @take_reminder()
}

test "only a report on the latest order makes a machine clear" {
  var machine = working_on(:check)
  expect machine.answer(:done) == :check and machine.standing is :clear
  expect machine.give(:print("a"), at(10s)).number == 2
  expect machine.report(Report { number: each(1, 3), outcome: :done }, patience) is none
  expect machine.standing is :unconfirmed
  expect machine.answer(:done) == :print("a") and machine.standing is :clear
  expect machine.answer(:partial) is none and machine.standing is :clear
}

test "a report on an order from before a jam settles the work, but doesn't show it's clear" {
  var machine = working_on(:print("a"))
  machine.jam()
  machine.resume(at(5s), patience)
  expect machine.take_reminder() == :ask(1)
  expect machine.answer(:done) == :print("a") and machine.standing is :suspect
}

test "a silent printer is asked, then redialed, and then the operator is called" {
  var machine = working_on(:print("a"))
  expect machine.reminder_at(9999ms) is none
  expect machine.reminder_at(10s) == :ask(1)
  expect machine.reminder_at(20s) == :redial and machine.fault is none
  expect machine.reminder_at(30s) == :redial and machine.fault == :silent
  expect machine.may_yet_report(patience)
  expect machine.reminder_at(40s) == :redial and not machine.may_yet_report(patience)
}

test "a late flash or turn is halted, and again on a new connection" {
  var machine = working_on(each(Task.flash("a", 4s), :turn))
  expect machine.reminder_at(10s) == :halt(1)
  machine.remind()
  expect machine.take_reminder() == :halt(1)
}

test "a jam halts a flash once, and never a print" {
  var flash = working_on(:flash("a", 4s)), printer = working_on(:print("a"))
  flash.jam()
  printer.jam()
  expect flash.take_reminder() == :halt(1) and printer.take_reminder() is none
  flash.jam()
  expect flash.take_reminder() is none
}

test "a machine that keeps saying it's jammed isn't redialed" {
  var machine = working_on(:print("a"))
  for seconds in [10, 20, 30, 40] {
    machine.jam()
    expect machine.reminder_at(1s * seconds) == :ask(1) and machine.fault == :jammed
  }
}

test "the third failure in a step calls the operator" {
  var machine = Machine.new()
  for failures in 1..=3 {
    _ = machine.give(:cool("a", 3s), at(10s))
    expect machine.answer(each(Outcome.partial, :untouched, :unknown)) is not none
    expect (machine.fault == :failing) == (failures == 3)
  }
}

test "a print that's forgotten stays in doubt until the operator has looked" {
  var machine = working_on(:print("a"))
  expect machine.answer(:unknown) is none
  expect machine.is_in_doubt() and machine.fault == :in_doubt
  expect machine.answer(:untouched) is none
  expect machine.end_doubt() == :print("a") and machine.standing is :suspect
}

test "a machine keeps its first fault, unless a later one is about a garment" {
  plain: [Fault] = [:jammed, :silent, :failing, :dropping, :spoiling]
  about_garment: [Fault] = [:in_doubt, :heated("a", 1s), :heated_in_turn(1s), :misplaced("a")]
  (first, second) = (each(plain + about_garment), each(plain + about_garment))
  var machine = Machine.new()
  machine.raise(first)
  machine.raise(second)
  expect machine.fault == if about_garment.has(second) { second } else { first }
}
