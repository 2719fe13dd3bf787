import ./orders { Task }

const run = Run { tag: "ab" }

fn line_for(task: Task) -> Text { run.order_line(Order { number: 7, task }) }

test line_for {
  :check              => "check ab-7"
  :load("a")          => "load ab-7 a"
  :print("a")         => "print ab-7 a"
  :flash("a", 2500ms) => "flash ab-7 a 2500"
  :cool("a", 3s)      => "cool ab-7 a 3000"
  :unload("a")        => "unload ab-7 a"
  :reject("a")        => "reject ab-7 a"
  :turn               => "turn ab-7"
}

expect run.reminder_line(:ask(7)) == "ask ab-7"
expect run.reminder_line(:halt(7)) == "halt ab-7"
expect run.reminder_line(:check(7)) == "check ab-7"

test "a report is read as it was written" (outcome: Outcome, number: u32, heat_ms: u32) {
  expect run.parse("{outcome.name} ab-{number}", false) == :report(Report { number, outcome })
  if outcome is :done | :partial {
    expect run.parse("{outcome.name} ab-{number} {heat_ms}", true)
      == :report(Report { number, outcome, heat: 1ms * heat_ms })
  }
}

expect run.parse("jam", each(false, true)) == :jam
expect run.parse("untouched ab-7", true) == :report(Report { number: 7, outcome: :untouched })
expect run.parse("done cd-7", false) == :from_another_run

test "anything else is refused" {
  line = each("", "done", "done 7", "done ab-", "done ab--7", "ready ab-7", "done ab-7 0", "jam x")
  expect run.parse(line, false) is none
}

test "a flash station can't leave out its heat" {
  heat = each("", "-1", "1.5", "99999999999999999999", "1 2")
  expect run.parse("done ab-7 {heat}", true) is none
}
