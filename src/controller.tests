// Whole runs of the real main, with the rig as its machinery. controller/ has more, by topic.
import fake_net { Network }
import sim
import unix
import server/scenarios { HostProcess, becomes_true, start_command, wait, write_file }
import ./rig { loader, red, unloader, white }
import ./workshop {
  Floor, expect_ending, heard_since, jam_in_next_turn, on_rig, orders_since, press_file,
  wait_for_turns, wait_for_work, wait_to_read, whole_queue, with_dark_shirt, with_files, with_press,
}

with Floor = workshop.new()

test "the queue is printed, along with what the operator adds later" with scenarios {
  with_press(carousel => {
    wait_to_read(carousel, "finished logo4")
    wait(1m)
    carousel.type_text("add plain5 plain\n")
    expect_ending(carousel, whole_queue + ["plain5"])
    expect not carousel.stdout().contains("jam")
  })
}

test "a report that's lost with its connection is asked for, and not printed again" with scenarios {
  with_press(carousel => {
    wait_for_work(red, "logo1")
    on_rig((edit rig) => {
      rig.pass(1s)
      rig.unplug(red)
    })

    expect_ending(carousel, whole_queue)
    expect carousel.stdout().contains("no connection to red")
  })
}

test "a station that spoils three shirts in a row jams the press" with scenarios {
  botched: List<Text> = ["logo1", "logo2", "logo4", "logo5", "logo7"]
  jobs = List.filled_by(8, at => if at == 5 { "plain" } else { "logo" })
  with_files(() => {
    write_file("queue", List.filled_by(8, at => "{jobs[at]}{at + 1} {jobs[at]}").join("\n"))
    on_rig((edit rig) => rig.botch(white, botched))
    carousel = start_command("press.json queue")
    jam = "jam at white: it keeps spoiling garments"
    wait_to_read(carousel, jam)
    expect carousel.stdout().contains("spoiled logo7: half printed at white\n{jam}\n")

    carousel.type_text("clear\n")
    expect_ending(carousel, ["logo3", "plain6", "logo8"], rejects: botched)
    expect carousel.stdout().count("jam at") == 1
  })
}

test "the press file sets how many shirts in a row a station may spoil" with scenarios {
  with_files(() => {
    write_file("press.json", press_file.replace(`"jobs"`, `"spoil_limit": 1, "jobs"`))
    on_rig((edit rig) => rig.botch(white, ["logo1"]))
    wait_to_read(start_command("press.json queue"), "jam at white: it keeps spoiling garments")
  })
}

test "a second coat that never began is ordered again, and makes two in all" with scenarios {
  with_dark_shirt(carousel => {
    wait_to_read(carousel, "done dark1 at flash")
    on_rig((edit rig) => rig.balk(white, 1))
    expect_ending(carousel, ["dark1"])
    expect heard_since(0, "print").size == 4 and carousel.stdout().count("done dark1 at white") == 2
    expect carousel.stdout().contains("turned\nlap dark1 2 of 2\n") and Floor.read().step == 11
  })
}

test "a shirt that's spoiled at the unloader is rejected there, with no further turn"
    with scenarios {
  with_dark_shirt(carousel => {
    wait_for_turns(4)
    wait_for_work(rig.drive, "")
    on_rig((edit rig) => {
      rig.pass(1s)  // The fifth turn ends, and the jam comes before the next step's checks.
      rig.jam(red)
    })

    wait_to_read(carousel, "jam at red: it's stuck")
    carousel.type_text("status\n")
    wait_to_read(carousel, "  unloader: clear, dark1 (lap 1 of 2)")

    on_rig((edit rig) => {
      _ = rig.tear_passing(unloader, is_turn_ordered: false)
      rig.free_all()
    })

    count = Floor.read().heard.size
    carousel.type_text("spoil dark1\nclear\n")
    expect_ending(carousel, [], rejects: ["dark1"])
    expect orders_since(count) == ["reject dark1"]
    expect Floor.read().step == 5
  })
}

test "a shirt that's spoiled at the unloader in mid-turn rides round" with scenarios {
  with_dark_shirt(carousel => {
    wait_for_turns(5)
    jam_in_next_turn(red)
    on_rig((edit rig) => {
      _ = rig.tear_passing(unloader, is_turn_ordered: false)
      rig.free_all()
    })

    count = Floor.read().heard.size
    carousel.type_text("spoil dark1\nclear\n")
    expect_ending(carousel, [], rejects: ["dark1"])
    expect orders_since(count) == List.filled(6, Text("turn")) + ["reject dark1"]
    expect Floor.read().step == 11 and not carousel.stdout().contains("lap dark1")
  })
}

// The unloader jams on tee-1 and tears it, and the operator says so.
fn spoil_at_unloader(takes_order: Bool) -> HostProcess {
  write_file("queue", "tee-1 plain\n")
  carousel = start_command("press.json queue")
  if takes_order {
    wait_for_work(unloader, "tee-1")
    on_rig((edit rig) => rig.jam(unloader))
  } else {
    on_rig((edit rig) => rig.stick_at(unloader, "unload"))
  }

  wait_to_read(carousel, "jam at unloader: it's stuck")
  on_rig((edit rig) => { _ = rig.tear_leaving() })
  carousel.type_text("spoil tee-1\n")
  wait(1s)
  expect carousel.stdout().ends_with("spoiled tee-1: the operator said so\n")
  carousel
}

test "a shirt that's spoiled at a jammed unloader is rejected" with scenarios {
  with_files(() => {
    carousel = spoil_at_unloader(takes_order: false)
    count = Floor.read().heard.size
    on_rig((edit rig) => rig.release(unloader))
    carousel.type_text("clear\n")
    expect_ending(carousel, [], rejects: ["tee-1"])
    expect orders_since(count) == ["ask", "reject tee-1"]
    expect carousel.stdout().ends_with("resumed\nrejected tee-1: the operator said so\n")
    expect carousel.stdout().count("jam at") == 1
  })
}

test "if the unloader takes it to the good ones all the same, the operator is told" with scenarios {
  clears_first = each(false, true)
  with_files(() => {
    carousel = spoil_at_unloader(takes_order: true)
    on_rig((edit rig) => rig.release(unloader))
    if clears_first { carousel.type_text("clear\n") }
    wait(5s)
    expect carousel.stdout().lines().last_items(3) == [
      if clears_first { "resumed" } else { "spoiled tee-1: the operator said so" },
      "rejected tee-1: the operator said so",
      "jam at unloader: take tee-1 out of the good ones",
    ]

    carousel.type_text("clear\n")
    expect_ending(carousel, ["tee-1"])
    expect carousel.stdout().ends_with("good ones\nresumed\n") and heard_since(0, "reject") == []
  })
}

test "after a stop, the run ends once that shirt has gone, with no clear" with scenarios {
  with_files(() => {
    carousel = spoil_at_unloader(takes_order: true)
    carousel.type_text("stop\n")
    wait_to_read(carousel, "stopping")
    on_rig((edit rig) => rig.release(unloader))
    expect carousel.wait_for_exit(5s) == 0
    expect carousel.stdout().lines().last_items(2) == [
      "rejected tee-1: the operator said so",
      "jam at unloader: take tee-1 out of the good ones",
    ]
  })
}

test "a spoiled shirt that was never loaded is listed as unstarted" with scenarios {
  with_files(() => {
    write_file("queue", "tee-1 plain\ntee-2 plain\n")
    on_rig((edit rig) => rig.botch(loader, ["tee-1"]))
    carousel = start_command("press.json queue")
    wait_to_read(carousel, "jam at loader: look at its work, and type: found loader done|untouched")
    carousel.type_text("spoil tee-1\nfound loader untouched\nstop\n")
    expect carousel.wait_for_exit(1s) == 0
    expect carousel.stdout().lines().last_items(4) == [
      "spoiled tee-1: the operator said so",
      "stopping",
      "unstarted tee-1 plain",
      "unstarted tee-2 plain",
    ]
  })
}

fn start_three_tees() -> HostProcess {
  write_file("queue", "tee-1 plain\ntee-2 plain\ntee-3 plain\n")
  start_command("press.json queue")
}

// Returns the loads and the turns that have been ordered, as one line.
fn loads_and_turns() -> Text {
  orders_since(0).filter(order => order == "turn" or order.starts_with("load")).join(", ")
}

test "a shirt that's canceled in the queue is skipped" with scenarios {
  with_files(() => {
    carousel = start_three_tees()
    wait_for_work(loader, "tee-1")
    carousel.type_text("cancel tee-2\nstatus\ncancel tee-2\n")
    wait_to_read(carousel, "refused: tee-2 isn't queued")
    expect carousel.stdout().contains("canceled tee-2\nstatus: running, 1 queued\n")
    expect_ending(carousel, ["tee-1", "tee-3"])
    expect loads_and_turns() == "load tee-1, turn, load tee-3" + ", turn".repeat(5)
  })
}

test "a shirt that was queued under the wrong job is canceled and added again" with scenarios {
  with_files(() => {
    // By its name, the rig knows that the second shirt needs all of a logo's work.
    write_file("queue", "tee-1 plain\nlogo2 plain\ntee-3 plain\n")
    carousel = start_command("press.json queue")
    wait_for_work(loader, "tee-1")
    carousel.type_text("cancel logo2\nadd logo2 logo\n")
    expect_ending(carousel, ["tee-1", "tee-3", "logo2"])
    expect Floor.read().step == 7
  })
}

test "a shirt that's canceled at a jammed loader gives its arm to the next, on an empty press"
    with scenarios {
  with_files(() => {
    on_rig((edit rig) => rig.jam(loader))
    carousel = start_three_tees()
    wait_to_read(carousel, "jam at loader: it's stuck")
    carousel.type_text("status\ncancel tee-1\nstatus\n")
    wait_to_read(carousel, "canceled tee-1")
    on_rig((edit rig) => rig.free_all())
    carousel.type_text("clear\n")
    expect_ending(carousel, ["tee-2", "tee-3"])
    expect carousel.stdout().contains("  loader: jammed, tee-1\n")
    expect carousel.stdout().contains("canceled tee-1\nstatus: jammed")
    expect loads_and_turns() == "load tee-2, turn, load tee-3" + ", turn".repeat(5)
    expect not Floor.read().heard.any(line => line.contains("tee-1"))
  })
}

test "with others aboard, the arm of a canceled shirt goes on empty" with scenarios {
  with_files(() => {
    carousel = start_three_tees()
    wait_for_work(rig.drive, "")
    on_rig((edit rig) => {
      rig.jam(loader)
      rig.pass(1s)  // The halt comes too late to stop the turn.
    })

    wait_to_read(carousel, "turned")
    carousel.type_text("status\n")
    wait_to_read(carousel, "  loader: jammed, tee-2")
    on_rig((edit rig) => rig.free_all())
    carousel.type_text("cancel tee-2\nclear\n")
    expect_ending(carousel, ["tee-1", "tee-3"])
    expect loads_and_turns() == "load tee-1, turn, turn, load tee-3" + ", turn".repeat(5)
  })
}

test "a shirt that's canceled during a shutdown isn't listed as unstarted" with scenarios {
  with_files(() => {
    carousel = start_three_tees()
    wait_for_work(rig.drive, "")
    carousel.type_text("stop\ncancel tee-2\n")
    expect_ending(carousel, ["tee-1"])
    expect carousel.stdout().ends_with("finished tee-1\nunstarted tee-3 plain\n")
  })
}

test "a shirt can't be canceled from its load order on, on any lap" with scenarios {
  with_dark_shirt(carousel => {
    wait_for_work(loader, "dark1")
    carousel.type_text("cancel dark1\n")
    for turns in [1, 6] {
      wait_for_turns(turns)
      carousel.type_text("cancel dark1\n")
    }

    wait_to_read(carousel, "finished dark1")
    carousel.type_text("cancel dark1\n")
    expect_ending(carousel, ["dark1"])
    expect carousel.stdout().lines().filter(line => line.starts_with("refused")) == [
      "refused: the loader hasn't reported on dark1 yet",
      "refused: dark1 is already aboard",
      "refused: dark1 is already aboard",
      "refused: dark1 isn't queued",
    ]
  })
}

test "a cancel that races the end of a turn is accepted just if its shirt is never loaded"
    with scenarios {
  with_files(() => {
    carousel = start_three_tees()
    wait_for_work(rig.drive, "")
    lag = each(0ms, 100ms, 200ms)
    simulate(only: [], () => {
      on_rig((edit rig) => rig.pass(1s))
      wait(lag)
      carousel.type_text("cancel tee-2\n")
      wait(200ms)
    })

    wait_to_read(carousel, "finished tee-3")
    is_canceled = carousel.stdout().contains("canceled tee-2")
    expect is_canceled == not orders_since(0).has("load tee-2")
    expect_ending(
      carousel,
      if is_canceled { ["tee-1", "tee-3"] } else { ["tee-1", "tee-2", "tee-3"] },
    )
  })
}

test "a station that has confirmed and then drops out holds up the turn" with scenarios {
  with_press(carousel => {
    on_rig((edit rig) => rig.slow_down(white, 5s))
    wait_for_work(white, "logo1")
    count = Floor.read().heard.size
    Network.opens(7300 + red, Sim.now() + 60_000)  // It refuses connections for a minute.
    on_rig((edit rig) => rig.unplug(red))
    wait_to_read(carousel, "jam at red: it doesn't answer")
    expect carousel.stdout().contains("done logo1 at white") and heard_since(count, "turn") == []

    wait(1m)
    carousel.type_text("clear\n")
    expect_ending(carousel, whole_queue)
  })
}

test "a second run doesn't use the first run's tickets" with scenarios {
  with_files(() => {
    expect_ending(start_command("press.json queue"), whole_queue)
    first = Floor.read().heard
    expect_ending(start_command("press.json queue"), whole_queue + whole_queue)
    expect not heard_since(first.size, "").any(line => first.has(line))
  })
}

test "a second run on the press file is refused, and the first goes on" with scenarios {
  with_press(carousel => {
    wait_for_work(white, "logo1")
    second = start_command("press.json queue")
    expect second.wait_for_exit(1s) == 2
    expect second.stdout() == "" and second.stderr().contains("already running")

    // A machine would have dropped the first run's connection for a newer one.
    expect_ending(carousel, whole_queue)
    expect carousel.stdout().count("connected to") == 7
  })
}

test "a station that talks nonsense is redialed" with scenarios {
  line = each("ready", "done 3", "x".repeat(2000))
  with_press(carousel => {
    wait_for_work(white, "logo1")
    on_rig((edit rig) => rig.say(white, line))
    expect_ending(carousel, whole_queue)
    expect carousel.stdout().count("connected to white") == 2
  })
}

test "a machine that loses its connection after every report jams the press" with scenarios {
  place = each(white, rig.drive)
  with_press(carousel => {
    on_rig((edit rig) => rig.babble(place))
    carousel.close_input()
    expect carousel.wait_for_exit(1m) == 1
    expect carousel.stdout().count("jam at") == 1
    expect carousel.stdout().contains("jam at {rig.names[place]}: it keeps losing its connection")
  })
}

test "a jam with no operator ends the run, and lists what's left" with scenarios {
  with_press(carousel => {
    carousel.close_input()
    wait_for_work(white, "logo2")
    on_rig((edit rig) => rig.jam(white))
    expect carousel.wait_for_exit(2m) == 1
    expect carousel.stdout().lines().last_items(4) == [
      "stranded logo1 at flash",
      "stranded logo2 at white",
      "stranded plain3 at loader",
      "unstarted logo4 logo",
    ]
  })
}

test "a signal stops the loading, and what's aboard is finished" with scenarios {
  signal = each(unix.SignalKind.int, :term, :hup)
  with_press(carousel => {
    wait_for_work(white, "logo1")
    carousel.signal(signal)
    wait(1s)
    carousel.signal(signal)  // A second one changes nothing.
    expect carousel.wait_for_exit(2m) == 0
    expect Floor.read().good == ["logo1", "logo2"] and Floor.read().is_empty()
    expect carousel.stdout().ends_with("unstarted plain3 plain\nunstarted logo4 logo\n")
  })
}

test "a jam during a shutdown can still be cleared" with scenarios {
  with_press(carousel => {
    wait_for_work(white, "logo1")
    carousel.signal(:term)
    on_rig((edit rig) => rig.jam(red))
    expect carousel.wait_for_exit(2m) is none
    on_rig((edit rig) => rig.free_all())
    carousel.type_text("clear\n")
    expect carousel.wait_for_exit(2m) == 0 and Floor.read().good == ["logo1", "logo2"]
  })
}

test "two jams, a signal and the operator can all come at once" with scenarios {
  with_press(carousel => {
    wait_for_work(white, "logo2")
    simulate(only: [], () => {
      on_rig((edit rig) => {
        rig.jam(white)
        rig.jam(red)
      })

      carousel.signal(:term)
      carousel.type_text("clear\nadd plain5 plain\nclear\n")
      wait(200ms)
    })

    wait(10s)

    // The machines haven't been freed, so no `clear` can have got the press going.
    expect Floor.read().step == 2
    on_rig((edit rig) => rig.free_all())
    wait(1s)
    carousel.type_text("clear\n")
    expect_ending(carousel, ["logo1", "plain3"], rejects: ["logo2"])
    expect carousel.stdout().lines().has("unstarted logo4 logo")
  })
}

test "if the output is closed, what's aboard is finished and reported" with scenarios {
  with_press(carousel => {
    wait_for_work(white, "logo1")
    carousel.close_output()
    expect carousel.wait_for_exit(2m) == 3
    expect Floor.read().good == ["logo1", "logo2"] and Floor.read().is_empty()
    expect carousel.stderr().contains("finished logo2\nunstarted plain3 plain\n")
  })
}

// It's written once if it's due, and then it's there to read unless that very write failed.
fn expect_complaint(errors: Str, words: Str, is_due: Bool) {
  writes = Stderr.write.calls.filter(call => call.args.bytes.contains(words))
  expect writes.size == if is_due { 1 } else { 0 }
  expect errors.contains(words) == writes.any(call => call.result is :done)
}

// Runs two shirts through the press while things fail, checks how that ends, and returns the exit
// code. What's expected goes by which calls really failed, and not by what the program says.
fn run_with_faults(replay: Str = "") -> Int? {
  ids: List<Text> = ["logo1", "plain2"]
  write_file("queue", "logo1 logo\nplain2 plain\n")

  // Nothing is saved, so a run isn't meant to outlive a kill.
  carousel = simulate(except: [:crash, :power_loss], replay: replay, () => {
    started = start_command("press.json queue")
    _ = becomes_true(30s, () => started.stdout().contains("finished plain2"))
    started
  })

  for _ in 0..10 {
    if carousel.exit_code() is not none or Floor.read().good.size == 2 { break }
    carousel.type_text("clear\n")
    wait(30s)
  }

  carousel.close_input()
  exit_code = carousel.wait_for_exit(5m)
  (good, errors) = (Floor.read().good, carousel.stderr())
  journal = carousel.stdout() + errors
  is_input_lost = Stdin.read.calls.any(call => call.result is :failed(_))
  is_output_lost = Stdout.write_unbuffered.calls.any(call => call.result is not :done)
  are_errors_lost = Stderr.write.calls.any(call => call.result is :failed(_))

  expect Floor.read().rejects == [] and good == ids[..good.size]
  if Fs.read.calls.any(call => call.result is :failed(_)) {
    expect exit_code == 2 and good == [] and Floor.read().is_empty()
    expect are_errors_lost
      or errors.starts_with("carousel: \"press.json\"")
      or errors.starts_with("carousel: \"queue\"")
    return exit_code
  }

  expect_complaint(errors, "can't read commands", is_due: is_input_lost)
  expect_complaint(errors, "output was lost", is_due: is_output_lost)
  if is_input_lost and journal.contains("jam at") {
    expect exit_code == 1
  } else if is_output_lost {
    expect exit_code == 3 and Floor.read().is_empty()
  } else {
    expect exit_code == 0 and Floor.read().is_empty() and good == ids
  }

  // Each shirt is listed once, as what it is, unless there was nowhere left to print that.
  if not (is_output_lost and are_errors_lost) {
    for id in ids {
      left_over = journal.count("stranded {id}") + journal.count("unstarted {id}")
      expect (journal.count("finished {id}"), left_over)
        == if good.has(id) { (1, 0) } else { (0, 1) }
    }

    expect exit_code == 1 or not journal.contains("stranded")
  }

  exit_code
}

test "whatever fails, and however the tasks interleave, every shirt comes out good" with scenarios {
  set_time_limit(120s)
  with_files(() => { _ = run_with_faults() })
}

// The search above mostly tries one fault at a time, so these pairs are written out.
test "with its input lost, a machine that's out of reach ends the run" with scenarios {
  port = each(7300..=7306)
  with_files(() => {
    expect run_with_faults(replay: "error(Stdin.read, 1, failed(other)), outage(port_{port}, 1)")
      == 1
  })
}

test "with both of its outputs lost, it still empties the press" with scenarios {
  // The third write tells of the first load, so the second shirt is never started.
  lost_output = "error(Stdout.write_unbuffered, 3, failed(other))"
  call = each(1, 2)  // the complaint about that, or the lines that were lost
  faults = "{lost_output}, error(Stderr.write, {call}, failed(other))"
  with_files(() => {
    expect run_with_faults(replay: faults) == 3 and Floor.read().good == ["logo1"]
  })
}
