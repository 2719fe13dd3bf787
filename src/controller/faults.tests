// Whole runs while the simulator fails the network, the files and the standard streams.
import server/scenarios { becomes_true, start_command, wait, write_file }
import ../workshop { Floor, with_files }

with Floor = workshop.new()

// It's written once if it's due, and then it's there to read unless that very write failed.
fn expect_complaint(errors: Str, words: Str, is_due: Bool) {
  writes = Stderr.write.calls.filter(call => call.args.bytes.contains(words))
  expect writes.size == if is_due { 1 } else { 0 }
  expect errors.contains(words) == writes.any(call => call.result is :done)
}

// Runs two shirts through the press while things fail, checks how that ends, and returns the exit
// code. What's expected goes by which calls really failed, and not by what the program says.
fn run_with_faults(replay: Str = "") -> Int? {
  ids: List<Text> = ["logo1", "plain2"]
  write_file("queue", "logo1 logo\nplain2 plain\n")

  // Nothing is saved, so a run isn't meant to outlive a kill.
  carousel = simulate(except: [:crash, :power_loss], replay: replay, () => {
    started = start_command("press.json queue")
    _ = becomes_true(30s, () => started.stdout().contains("finished plain2"))
    started
  })

  for _ in 0..10 {
    if carousel.exit_code() is not none or Floor.read().good.size == 2 { break }
    carousel.type_text("clear\n")
    wait(30s)
  }

  carousel.close_input()
  exit_code = carousel.wait_for_exit(5m)
  (good, errors) = (Floor.read().good, carousel.stderr())
  journal = carousel.stdout() + errors
  is_input_lost = Stdin.read.calls.any(call => call.result is :failed(_))
  is_output_lost = Stdout.write_unbuffered.calls.any(call => call.result is not :done)
  are_errors_lost = Stderr.write.calls.any(call => call.result is :failed(_))

  expect Floor.read().rejects == [] and good == ids[..good.size]
  if Fs.read.calls.any(call => call.result is :failed(_)) {
    expect exit_code == 2 and good == [] and Floor.read().is_empty()
    expect are_errors_lost
      or errors.starts_with("carousel: \"press.json\"")
      or errors.starts_with("carousel: \"queue\"")
    return exit_code
  }

  expect_complaint(errors, "can't read commands", is_due: is_input_lost)
  expect_complaint(errors, "output was lost", is_due: is_output_lost)
  if is_input_lost and journal.contains("jam at") {
    expect exit_code == 1
  } else if is_output_lost {
    expect exit_code == 3 and Floor.read().is_empty()
  } else {
    expect exit_code == 0 and Floor.read().is_empty() and good == ids
  }

  // Each shirt is listed once, as what it is, unless there was nowhere left to print that.
  if not (is_output_lost and are_errors_lost) {
    for id in ids {
      left_over = journal.count("stranded {id}") + journal.count("unstarted {id}")
      expect (journal.count("finished {id}"), left_over)
        == if good.has(id) { (1, 0) } else { (0, 1) }
    }

    expect exit_code == 1 or not journal.contains("stranded")
  }

  exit_code
}

test "whatever fails, and however the tasks interleave, every shirt comes out good" with scenarios {
  set_time_limit(120s)
  with_files(() => { _ = run_with_faults() })
}

// The search above mostly tries one fault at a time, so these pairs are written out.
test "with its input lost, a machine that's out of reach ends the run" with scenarios {
  port = each(7300..=7306)
  with_files(() => {
    expect run_with_faults(replay: "error(Stdin.read, 1, failed(other)), outage(port_{port}, 1)")
      == 1
  })
}

test "with both of its outputs lost, it still empties the press" with scenarios {
  // The third write tells of the first load, so the second shirt is never started.
  lost_output = "error(Stdout.write_unbuffered, 3, failed(other))"
  call = each(1, 2)  // the complaint about that, or the lines that were lost
  faults = "{lost_output}, error(Stderr.write, {call}, failed(other))"
  with_files(() => {
    expect run_with_faults(replay: faults) == 3 and Floor.read().good == ["logo1"]
  })
}
