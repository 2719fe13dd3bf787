import ./orders { Report }
import ./samples { at, small_layout }

// Returns all that the operator would read after typing the line.
fn Press.type_line(edit self, line: Str) -> Text {
  answer = obey(edit self, line, at(0s))
  (answer + @take_notices().map(notice_line)).join("\n")
}

test "each command gets an answer" {
  var press = Press.new(small_layout())
  expect press.type_line("  add  a logo ") == "queued a"
  expect press.type_line("") == ""
  expect press.type_line("add a logo") == "refused: a is already queued or aboard"
  expect press.type_line("add b mug") == "refused: there's no job named mug"
  expect press.type_line("add b/c logo") == "refused: a name has only letters, digits and . _ -"
  expect press.type_line("clear") == "refused: the press isn't jammed"
  expect press.type_line("found red done") == "refused: no work is in doubt at red"
  expect press.type_line(each("go", "add a", "found red fine")).starts_with("refused: the commands")
  expect press.type_line("stop") == "stopping"
  expect press.type_line("add b logo") == "refused: the press is stopping"
}

test "the operator is led through a jam" {
  var press = Press.new(small_layout())
  _ = press.type_line("add a logo")
  _ = press.type_line("add b logo")
  while press.next_order(at(0s)) is not none {}
  press.report(0, Report { number: 1, outcome: :done })
  expect press.next_order(at(0s)) is some((0, order)) and order.task == :load("a")
  press.report(1, Report { number: 1, outcome: :done })
  press.report(0, Report { number: 2, outcome: :partial })

  advice = "look at its work, and type: found loader done|untouched"
  expect press.type_line("") == "jam at loader: {advice}"
  expect press.type_line("clear") == "refused: {advice}"
  expect press.type_line("found loader done") == "done a at loader"
  expect press.type_line("spoil a") == "spoiled a: the operator said so"
  expect press.type_line("status") == """
    status: jammed, 1 queued
      loader: in_doubt, a (spoiled)
      white: clear
      flash: awaited
      fan: awaited
      red: awaited
      unloader: awaited
      drive: awaited
    """
  expect press.type_line("clear") == "resumed"
}

test "status shows the lap of a garment that has several" {
  var press = Press.new(small_layout())
  _ = press.type_line("add a dark")
  while press.next_order(at(0s)) is some((place, order)) {
    press.report(place, Report { number: order.number, outcome: :done })
    if press.take_notices().has(:lap("a", 2, 2)) { break }
    expect press.type_line("status").contains(", a (lap 1 of 2)\n")
  }

  press.notify(4, :jammed, at(0s))
  _ = press.type_line("spoil a")
  expect press.type_line("status").lines()[1] == "  loader: idle, a (lap 2 of 2) (spoiled)"
}

test "a canceled garment is no longer counted or listed, and its id is free" {
  var press = Press.new(small_layout())
  for id in ["a", "b", "c"] { _ = press.type_line("add {id} plain") }
  expect press.type_line("cancel b") == "canceled b"
  expect press.type_line("status").starts_with("status: idle, 2 queued\n")
  expect press.type_line("cancel b") == "refused: b isn't queued"
  expect press.type_line("add b logo") == "queued b"
  expect press.leftovers()
    == [:unstarted("a", "plain"), :unstarted("c", "plain"), :unstarted("b", "logo")]
}

test "the operator is told why a garment that may be on its arm can't be canceled" {
  var press = Press.new(small_layout())
  _ = press.type_line("add a logo")
  while press.next_order(at(0s)) is not none {}
  press.report(0, Report { number: 1, outcome: :done })
  expect press.next_order(at(0s)) is some((0, order)) and order.task == :load("a")
  expect press.type_line("cancel a") == "refused: the loader hasn't reported on a yet"

  press.report(0, Report { number: 2, outcome: :partial })
  _ = press.take_notices()
  expect press.type_line("cancel a")
    == "refused: look at its work, and type: found loader done|untouched"
  expect press.type_line("found loader done") == "done a at loader"
  expect press.type_line("cancel a") == "refused: a is already aboard"
}

test "a queue file has a garment and its job on each line" {
  var press = Press.new(small_layout())
  add_queue(edit press, "a logo\r\n\nb plain")
  expect press.leftovers() == [:unstarted("a", "logo"), :unstarted("b", "plain")]
}

test "a mistake in a queue file is reported with its line" {
  var press = Press.new(small_layout())
  line = each("b", "b logo twice", "b mug", "a plain", "b? logo")
  expect add_queue(edit press, "a logo\n{line}\n") fails BadQueue { line_number: 2, .. }
}
