// Whole runs with shirts that are spoiled in a row, or by the operator's `spoil`.
import server/scenarios { HostProcess, start_command, wait, write_file }
import ../rig { loader, red, unloader, white }
import ../workshop {
  Floor, expect_ending, heard_since, jam_in_next_turn, on_rig, orders_since, press_file,
  wait_for_turns, wait_for_work, wait_to_read, with_dark_shirt, with_files,
}

with Floor = workshop.new()

test "a station that spoils three shirts in a row jams the press" with scenarios {
  botched: List<Text> = ["logo1", "logo2", "logo4", "logo5", "logo7"]
  jobs = List.filled_by(8, at => if at == 5 { "plain" } else { "logo" })
  with_files(() => {
    write_file("queue", List.filled_by(8, at => "{jobs[at]}{at + 1} {jobs[at]}").join("\n"))
    on_rig((edit rig) => rig.botch(white, botched))
    carousel = start_command("press.json queue")
    jam = "jam at white: it keeps spoiling garments"
    wait_to_read(carousel, jam)
    expect carousel.stdout().contains("spoiled logo7: half printed at white\n{jam}\n")

    carousel.type_text("clear\n")
    expect_ending(carousel, ["logo3", "plain6", "logo8"], rejects: botched)
    expect carousel.stdout().count("jam at") == 1
  })
}

test "the press file sets how many shirts in a row a station may spoil" with scenarios {
  with_files(() => {
    write_file("press.json", press_file.replace(`"jobs"`, `"spoil_limit": 1, "jobs"`))
    on_rig((edit rig) => rig.botch(white, ["logo1"]))
    wait_to_read(start_command("press.json queue"), "jam at white: it keeps spoiling garments")
  })
}

test "a spoiled shirt that was never loaded is listed as unstarted" with scenarios {
  with_files(() => {
    write_file("queue", "tee-1 plain\ntee-2 plain\n")
    on_rig((edit rig) => rig.botch(loader, ["tee-1"]))
    carousel = start_command("press.json queue")
    wait_to_read(carousel, "jam at loader: look at its work, and type: found loader done|untouched")
    carousel.type_text("spoil tee-1\nfound loader untouched\nstop\n")
    expect carousel.wait_for_exit(1s) == 0
    expect carousel.stdout().lines().last_items(4) == [
      "spoiled tee-1: the operator said so",
      "stopping",
      "unstarted tee-1 plain",
      "unstarted tee-2 plain",
    ]
  })
}

test "a shirt that's spoiled at the unloader is rejected there, with no further turn"
    with scenarios {
  with_dark_shirt(carousel => {
    wait_for_turns(4)
    wait_for_work(rig.drive, "")
    on_rig((edit rig) => {
      rig.pass(1s)  // The fifth turn ends, and the jam comes before the next step's checks.
      rig.jam(red)
    })

    wait_to_read(carousel, "jam at red: it's stuck")
    carousel.type_text("status\n")
    wait_to_read(carousel, "  unloader: clear, dark1 (lap 1 of 2)")

    on_rig((edit rig) => {
      _ = rig.tear_passing(unloader, is_turn_ordered: false)
      rig.free_all()
    })

    count = Floor.read().heard.size
    carousel.type_text("spoil dark1\nclear\n")
    expect_ending(carousel, [], rejects: ["dark1"])
    expect orders_since(count) == ["reject dark1"]
    expect Floor.read().step == 5
  })
}

test "a shirt that's spoiled at the unloader in mid-turn rides round" with scenarios {
  with_dark_shirt(carousel => {
    wait_for_turns(5)
    jam_in_next_turn(red)
    on_rig((edit rig) => {
      _ = rig.tear_passing(unloader, is_turn_ordered: false)
      rig.free_all()
    })

    count = Floor.read().heard.size
    carousel.type_text("spoil dark1\nclear\n")
    expect_ending(carousel, [], rejects: ["dark1"])
    expect orders_since(count) == List.filled(6, Text("turn")) + ["reject dark1"]
    expect Floor.read().step == 11 and not carousel.stdout().contains("lap dark1")
  })
}

// The unloader jams on tee-1 and tears it, and the operator says so.
fn spoil_at_unloader(takes_order: Bool) -> HostProcess {
  write_file("queue", "tee-1 plain\n")
  carousel = start_command("press.json queue")
  if takes_order {
    wait_for_work(unloader, "tee-1")
    on_rig((edit rig) => rig.jam(unloader))
  } else {
    on_rig((edit rig) => rig.stick_at(unloader, "unload"))
  }

  wait_to_read(carousel, "jam at unloader: it's stuck")
  on_rig((edit rig) => { _ = rig.tear_leaving() })
  carousel.type_text("spoil tee-1\n")
  wait(1s)
  expect carousel.stdout().ends_with("spoiled tee-1: the operator said so\n")
  carousel
}

test "a shirt that's spoiled at a jammed unloader is rejected" with scenarios {
  with_files(() => {
    carousel = spoil_at_unloader(takes_order: false)
    count = Floor.read().heard.size
    on_rig((edit rig) => rig.release(unloader))
    carousel.type_text("clear\n")
    expect_ending(carousel, [], rejects: ["tee-1"])
    expect orders_since(count) == ["ask", "reject tee-1"]
    expect carousel.stdout().ends_with("resumed\nrejected tee-1: the operator said so\n")
    expect carousel.stdout().count("jam at") == 1
  })
}

test "if the unloader takes it to the good ones all the same, the operator is told" with scenarios {
  clears_first = each(false, true)
  with_files(() => {
    carousel = spoil_at_unloader(takes_order: true)
    on_rig((edit rig) => rig.release(unloader))
    if clears_first { carousel.type_text("clear\n") }
    wait(5s)
    expect carousel.stdout().lines().last_items(3) == [
      if clears_first { "resumed" } else { "spoiled tee-1: the operator said so" },
      "rejected tee-1: the operator said so",
      "jam at unloader: take tee-1 out of the good ones",
    ]

    carousel.type_text("clear\n")
    expect_ending(carousel, ["tee-1"])
    expect carousel.stdout().ends_with("good ones\nresumed\n") and heard_since(0, "reject") == []
  })
}

test "after a stop, the run ends once that shirt has gone, with no clear" with scenarios {
  with_files(() => {
    carousel = spoil_at_unloader(takes_order: true)
    carousel.type_text("stop\n")
    wait_to_read(carousel, "stopping")
    on_rig((edit rig) => rig.release(unloader))
    expect carousel.wait_for_exit(5s) == 0
    expect carousel.stdout().lines().last_items(2) == [
      "rejected tee-1: the operator said so",
      "jam at unloader: take tee-1 out of the good ones",
    ]
  })
}
