// Whole runs in which the operator cancels a shirt.
import server/scenarios { HostProcess, start_command, wait, write_file }
import ../rig { loader }
import ../workshop {
  Floor, expect_ending, on_rig, orders_since, wait_for_turns, wait_for_work, wait_to_read,
  with_dark_shirt, with_files,
}

with Floor = workshop.new()

fn start_three_tees() -> HostProcess {
  write_file("queue", "tee-1 plain\ntee-2 plain\ntee-3 plain\n")
  start_command("press.json queue")
}

// Returns the loads and the turns that have been ordered, as one line.
fn loads_and_turns() -> Text {
  orders_since(0).filter(order => order == "turn" or order.starts_with("load")).join(", ")
}

test "a shirt that's canceled in the queue is skipped" with scenarios {
  with_files(() => {
    carousel = start_three_tees()
    wait_for_work(loader, "tee-1")
    carousel.type_text("cancel tee-2\nstatus\ncancel tee-2\n")
    wait_to_read(carousel, "refused: tee-2 isn't queued")
    expect carousel.stdout().contains("canceled tee-2\nstatus: running, 1 queued\n")
    expect_ending(carousel, ["tee-1", "tee-3"])
    expect loads_and_turns() == "load tee-1, turn, load tee-3" + ", turn".repeat(5)
  })
}

test "a shirt that was queued under the wrong job is canceled and added again" with scenarios {
  with_files(() => {
    // By its name, the rig knows that the second shirt needs all of a logo's work.
    write_file("queue", "tee-1 plain\nlogo2 plain\ntee-3 plain\n")
    carousel = start_command("press.json queue")
    wait_for_work(loader, "tee-1")
    carousel.type_text("cancel logo2\nadd logo2 logo\n")
    expect_ending(carousel, ["tee-1", "tee-3", "logo2"])
    expect Floor.read().step == 7
  })
}

test "a shirt that's canceled at a jammed loader gives its arm to the next, on an empty press"
    with scenarios {
  with_files(() => {
    on_rig((edit rig) => rig.jam(loader))
    carousel = start_three_tees()
    wait_to_read(carousel, "jam at loader: it's stuck")
    carousel.type_text("status\ncancel tee-1\nstatus\n")
    wait_to_read(carousel, "canceled tee-1")
    on_rig((edit rig) => rig.free_all())
    carousel.type_text("clear\n")
    expect_ending(carousel, ["tee-2", "tee-3"])
    expect carousel.stdout().contains("  loader: jammed, tee-1\n")
    expect carousel.stdout().contains("canceled tee-1\nstatus: jammed")
    expect loads_and_turns() == "load tee-2, turn, load tee-3" + ", turn".repeat(5)
    expect not Floor.read().heard.any(line => line.contains("tee-1"))
  })
}

test "with others aboard, the arm of a canceled shirt goes on empty" with scenarios {
  with_files(() => {
    carousel = start_three_tees()
    wait_for_work(rig.drive, "")
    on_rig((edit rig) => {
      rig.jam(loader)
      rig.pass(1s)  // The halt comes too late to stop the turn.
    })

    wait_to_read(carousel, "turned")
    carousel.type_text("status\n")
    wait_to_read(carousel, "  loader: jammed, tee-2")
    on_rig((edit rig) => rig.free_all())
    carousel.type_text("cancel tee-2\nclear\n")
    expect_ending(carousel, ["tee-1", "tee-3"])
    expect loads_and_turns() == "load tee-1, turn, turn, load tee-3" + ", turn".repeat(5)
  })
}

test "a shirt that's canceled during a shutdown isn't listed as unstarted" with scenarios {
  with_files(() => {
    carousel = start_three_tees()
    wait_for_work(rig.drive, "")
    carousel.type_text("stop\ncancel tee-2\n")
    expect_ending(carousel, ["tee-1"])
    expect carousel.stdout().ends_with("finished tee-1\nunstarted tee-3 plain\n")
  })
}

test "a shirt can't be canceled from its load order on, on any lap" with scenarios {
  with_dark_shirt(carousel => {
    wait_for_work(loader, "dark1")
    carousel.type_text("cancel dark1\n")
    for turns in [1, 6] {
      wait_for_turns(turns)
      carousel.type_text("cancel dark1\n")
    }

    wait_to_read(carousel, "finished dark1")
    carousel.type_text("cancel dark1\n")
    expect_ending(carousel, ["dark1"])
    expect carousel.stdout().lines().filter(line => line.starts_with("refused")) == [
      "refused: the loader hasn't reported on dark1 yet",
      "refused: dark1 is already aboard",
      "refused: dark1 is already aboard",
      "refused: dark1 isn't queued",
    ]
  })
}

test "a cancel that races the end of a turn is accepted just if its shirt is never loaded"
    with scenarios {
  with_files(() => {
    carousel = start_three_tees()
    wait_for_work(rig.drive, "")
    lag = each(0ms, 100ms, 200ms)
    simulate(only: [], () => {
      on_rig((edit rig) => rig.pass(1s))
      wait(lag)
      carousel.type_text("cancel tee-2\n")
      wait(200ms)
    })

    wait_to_read(carousel, "finished tee-3")
    is_canceled = carousel.stdout().contains("canceled tee-2")
    expect is_canceled == not orders_since(0).has("load tee-2")
    expect_ending(
      carousel,
      if is_canceled { ["tee-1", "tee-3"] } else { ["tee-1", "tee-2", "tee-3"] },
    )
  })
}
