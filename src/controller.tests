// Whole runs of the real main, with the rig as its machinery. controller/ has more, by topic.
import fake_net { Network }
import sim
import unix
import server/scenarios { becomes_true, start_command, wait, write_file }
import ./rig { red, white }
import ./workshop {
  Floor, expect_ending, heard_since, on_rig, wait_for_work, wait_to_read, whole_queue,
  with_dark_shirt, with_files, with_press,
}

with Floor = workshop.new()

test "the queue is printed, along with what the operator adds later" with scenarios {
  with_press(carousel => {
    wait_to_read(carousel, "finished logo4")
    wait(1m)
    carousel.type_text("add plain5 plain\n")
    expect_ending(carousel, whole_queue + ["plain5"])
    expect not carousel.stdout().contains("jam")
  })
}

test "a report that's lost with its connection is asked for, and not printed again" with scenarios {
  with_press(carousel => {
    wait_for_work(red, "logo1")
    on_rig((edit rig) => {
      rig.pass(1s)
      rig.unplug(red)
    })

    expect_ending(carousel, whole_queue)
    expect carousel.stdout().contains("no connection to red")
  })
}

test "a second coat that never began is ordered again, and makes two in all" with scenarios {
  with_dark_shirt(carousel => {
    wait_to_read(carousel, "done dark1 at flash")
    on_rig((edit rig) => rig.balk(white, 1))
    expect_ending(carousel, ["dark1"])
    expect heard_since(0, "print").size == 4 and carousel.stdout().count("done dark1 at white") == 2
    expect carousel.stdout().contains("turned\nlap dark1 2 of 2\n") and Floor.read().step == 11
  })
}

test "a station that has confirmed and then drops out holds up the turn" with scenarios {
  with_press(carousel => {
    on_rig((edit rig) => rig.slow_down(white, 5s))
    wait_for_work(white, "logo1")
    count = Floor.read().heard.size
    Network.opens(7300 + red, Sim.now() + 60_000)  // It refuses connections for a minute.
    on_rig((edit rig) => rig.unplug(red))
    wait_to_read(carousel, "jam at red: it doesn't answer")
    expect carousel.stdout().contains("done logo1 at white") and heard_since(count, "turn") == []

    wait(1m)
    carousel.type_text("clear\n")
    expect_ending(carousel, whole_queue)
  })
}

test "a second run doesn't use the first run's tickets" with scenarios {
  with_files(() => {
    expect_ending(start_command("press.json queue"), whole_queue)
    first = Floor.read().heard
    expect_ending(start_command("press.json queue"), whole_queue + whole_queue)
    expect not heard_since(first.size, "").any(line => first.has(line))
  })
}

test "a second run on the press file is refused, and the first goes on" with scenarios {
  with_press(carousel => {
    wait_for_work(white, "logo1")
    second = start_command("press.json queue")
    expect second.wait_for_exit(1s) == 2
    expect second.stdout() == "" and second.stderr().contains("already running")

    // A machine would have dropped the first run's connection for a newer one.
    expect_ending(carousel, whole_queue)
    expect carousel.stdout().count("connected to") == 7
  })
}

test "a station that talks nonsense is redialed" with scenarios {
  line = each("ready", "done 3", "x".repeat(2000))
  with_press(carousel => {
    wait_for_work(white, "logo1")
    on_rig((edit rig) => rig.say(white, line))
    expect_ending(carousel, whole_queue)
    expect carousel.stdout().count("connected to white") == 2
  })
}

test "a machine that loses its connection after every report jams the press" with scenarios {
  place = each(white, rig.drive)
  with_press(carousel => {
    on_rig((edit rig) => rig.babble(place))
    carousel.close_input()
    expect carousel.wait_for_exit(1m) == 1
    expect carousel.stdout().count("jam at") == 1
    expect carousel.stdout().contains("jam at {rig.names[place]}: it keeps losing its connection")
  })
}

test "a jam with no operator ends the run, and lists what's left" with scenarios {
  with_press(carousel => {
    carousel.close_input()
    wait_for_work(white, "logo2")
    on_rig((edit rig) => rig.jam(white))
    expect carousel.wait_for_exit(2m) == 1
    expect carousel.stdout().lines().last_items(4) == [
      "stranded logo1 at flash",
      "stranded logo2 at white",
      "stranded plain3 at loader",
      "unstarted logo4 logo",
    ]
  })
}

test "a signal stops the loading, and what's aboard is finished" with scenarios {
  signal = each(unix.SignalKind.int, :term, :hup)
  with_press(carousel => {
    wait_for_work(white, "logo1")
    carousel.signal(signal)
    wait(1s)
    carousel.signal(signal)  // A second one changes nothing.
    expect carousel.wait_for_exit(2m) == 0
    expect Floor.read().good == ["logo1", "logo2"] and Floor.read().is_empty()
    expect carousel.stdout().ends_with("unstarted plain3 plain\nunstarted logo4 logo\n")
  })
}

test "a jam during a shutdown can still be cleared" with scenarios {
  with_press(carousel => {
    wait_for_work(white, "logo1")
    carousel.signal(:term)
    on_rig((edit rig) => rig.jam(red))
    expect carousel.wait_for_exit(2m) is none
    on_rig((edit rig) => rig.free_all())
    carousel.type_text("clear\n")
    expect carousel.wait_for_exit(2m) == 0 and Floor.read().good == ["logo1", "logo2"]
  })
}

test "two jams, a signal and the operator can all come at once" with scenarios {
  with_press(carousel => {
    wait_for_work(white, "logo2")
    simulate(only: [], () => {
      on_rig((edit rig) => {
        rig.jam(white)
        rig.jam(red)
      })

      carousel.signal(:term)
      carousel.type_text("clear\nadd plain5 plain\nclear\n")
      wait(200ms)
    })

    wait(10s)

    // The machines haven't been freed, so no `clear` can have got the press going.
    expect Floor.read().step == 2
    on_rig((edit rig) => rig.free_all())
    wait(1s)
    carousel.type_text("clear\n")
    expect_ending(carousel, ["logo1", "plain3"], rejects: ["logo2"])
    expect carousel.stdout().lines().has("unstarted logo4 logo")
  })
}

test "if the output is closed, what's aboard is finished and reported" with scenarios {
  with_press(carousel => {
    wait_for_work(white, "logo1")
    carousel.close_output()
    expect carousel.wait_for_exit(2m) == 3
    expect Floor.read().good == ["logo1", "logo2"] and Floor.read().is_empty()
    expect carousel.stderr().contains("finished logo2\nunstarted plain3 plain\n")
  })
}

// It's written once if it's due, and then it's there to read unless that very write failed.
fn expect_complaint(errors: Str, words: Str, is_due: Bool) {
  writes = Stderr.write.calls.filter(call => call.args.bytes.contains(words))
  expect writes.size == if is_due { 1 } else { 0 }
  expect errors.contains(words) == writes.any(call => call.result is :done)
}

// Runs two shirts through the press while things fail, checks how that ends, and returns the exit
// code. What's expected goes by which calls really failed, and not by what the program says.
fn run_with_faults(replay: Str = "") -> Int? {
  ids: List<Text> = ["logo1", "plain2"]
  write_file("queue", "logo1 logo\nplain2 plain\n")

  // Nothing is saved, so a run isn't meant to outlive a kill.
  carousel = simulate(except: [:crash, :power_loss], replay: replay, () => {
    started = start_command("press.json queue")
    _ = becomes_true(30s, () => started.stdout().contains("finished plain2"))
    started
  })

  for _ in 0..10 {
    if carousel.exit_code() is not none or Floor.read().good.size == 2 { break }
    carousel.type_text("clear\n")
    wait(30s)
  }

  carousel.close_input()
  exit_code = carousel.wait_for_exit(5m)
  (good, errors) = (Floor.read().good, carousel.stderr())
  journal = carousel.stdout() + errors
  is_input_lost = Stdin.read.calls.any(call => call.result is :failed(_))
  is_output_lost = Stdout.write_unbuffered.calls.any(call => call.result is not :done)
  are_errors_lost = Stderr.write.calls.any(call => call.result is :failed(_))

  expect Floor.read().rejects == [] and good == ids[..good.size]
  if Fs.read.calls.any(call => call.result is :failed(_)) {
    expect exit_code == 2 and good == [] and Floor.read().is_empty()
    expect are_errors_lost
      or errors.starts_with("carousel: \"press.json\"")
      or errors.starts_with("carousel: \"queue\"")
    return exit_code
  }

  expect_complaint(errors, "can't read commands", is_due: is_input_lost)
  expect_complaint(errors, "output was lost", is_due: is_output_lost)
  if is_input_lost and journal.contains("jam at") {
    expect exit_code == 1
  } else if is_output_lost {
    expect exit_code == 3 and Floor.read().is_empty()
  } else {
    expect exit_code == 0 and Floor.read().is_empty() and good == ids
  }

  // Each shirt is listed once, as what it is, unless there was nowhere left to print that.
  if not (is_output_lost and are_errors_lost) {
    for id in ids {
      left_over = journal.count("stranded {id}") + journal.count("unstarted {id}")
      expect (journal.count("finished {id}"), left_over)
        == if good.has(id) { (1, 0) } else { (0, 1) }
    }

    expect exit_code == 1 or not journal.contains("stranded")
  }

  exit_code
}

test "whatever fails, and however the tasks interleave, every shirt comes out good" with scenarios {
  set_time_limit(120s)
  with_files(() => { _ = run_with_faults() })
}

// The search above mostly tries one fault at a time, so these pairs are written out.
test "with its input lost, a machine that's out of reach ends the run" with scenarios {
  port = each(7300..=7306)
  with_files(() => {
    expect run_with_faults(replay: "error(Stdin.read, 1, failed(other)), outage(port_{port}, 1)")
      == 1
  })
}

test "with both of its outputs lost, it still empties the press" with scenarios {
  // The third write tells of the first load, so the second shirt is never started.
  lost_output = "error(Stdout.write_unbuffered, 3, failed(other))"
  call = each(1, 2)  // the complaint about that, or the lines that were lost
  faults = "{lost_output}, error(Stderr.write, {call}, failed(other))"
  with_files(() => {
    expect run_with_faults(replay: faults) == 3 and Floor.read().good == ["logo1"]
  })
}
