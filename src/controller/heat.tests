// Whole runs with a heater that runs on, starts late, or heats with no order.
import server/scenarios { HostProcess, start_command, wait, write_file }
import ../rig { flash, white }
import ../workshop {
  Floor, expect_ending, jam_in_next_turn, on_rig, orders_since, press_file, wait_for_work,
  wait_to_read, whole_queue, with_files, with_press,
}

with Floor = workshop.new()

test "a heater that runs on is halted before it spoils the shirt" with scenarios {
  with_press(carousel => {
    on_rig((edit rig) => rig.slow_down(flash, 1h))
    expect_ending(carousel, whole_queue)
  })
}

test "a heater is halted on time while another station is slow too" with scenarios {
  with_press(carousel => {
    wait_for_work(white, "logo1")
    on_rig((edit rig) => {
      rig.slow_down(white, 15s)
      rig.slow_down(flash, 1h)
    })

    expect_ending(carousel, whole_queue)
  })
}

test "a shirt that a slow heater can't finish is dried by hand, and goes on" with scenarios {
  with_files(() => {
    write_file("queue", "logo1 logo\n")
    on_rig((edit rig) => rig.start_late(flash, 4s))
    carousel = start_command("press.json queue")
    wait_for_work(flash, "logo1")
    carousel.type_text("found flash done\n")
    wait_to_read(carousel, "jam at flash: it keeps failing")

    on_rig((edit rig) => rig.dry_by_hand())
    count = Floor.read().heard.size
    carousel.type_text("found flash untouched\nfound flash done\nfound flash done\nstatus\n")
    wait(1s)
    refusal = "refused: no work is in doubt at flash"
    expect carousel.stdout().contains(
      "{refusal}\njam at flash: it keeps failing\n"
        + "{refusal}\ndone logo1 at flash\n{refusal}\nstatus: jammed"
    )

    carousel.type_text("clear\n")
    expect_ending(carousel, ["logo1"])
    expect orders_since(count)
      == ["turn", "cool logo1 3000", "turn", "print logo1", "turn", "unload logo1"]
  })
}

// The first shirt is at the flash station, and is done there. White holds up the turn, while the
// flash station jams with its heat on. Then the operator clears that.
fn scorch_first_shirt(carousel: HostProcess, total: Duration) {
  wait_to_read(carousel, "turned")
  wait_for_work(rig.drive, "")
  on_rig((edit rig) => rig.slow_down(white, 8s))
  wait_for_work(white, "logo2")
  wait(5s)
  on_rig((edit rig) => {
    rig.jam(flash)
    rig.scorch(total)
  })

  wait_to_read(carousel, "jam at flash: it's stuck")
  on_rig((edit rig) => rig.free_all())
  carousel.type_text("clear\n")
}

test "heat after a flash's report spoils the shirt, just if it goes over the limit" with scenarios {
  total = each(8000ms, 8001ms)
  with_press(carousel => {
    scorch_first_shirt(carousel, total)
    if total == 8000ms {
      expect_ending(carousel, whole_queue)
    } else {
      expect_ending(carousel, whole_queue[1..], rejects: ["logo1"])
      wait_to_read(carousel, "spoiled logo1: overheated at flash")
    }

    expect carousel.stdout().count("done logo1 at flash") == 1
  })
}

test "heat on a shirt whose job has no limit is left to the operator" with scenarios {
  with_files(() => {
    write_file("queue", "plain1 plain\nlogo2 logo\n")
    carousel = start_command("press.json queue")
    scorch_first_shirt(carousel, 600ms)
    wait_to_read(carousel, "jam at flash: it heated plain1 for 600 ms")
    carousel.type_text("clear\n")
    expect_ending(carousel, ["plain1", "logo2"])
  })
}

test "heat in a halted turn has the operator look, and both burnt shirts are rejected"
    with scenarios {
  with_files(() => {
    write_file("queue", "logo1 logo\nlogo2 logo\n")
    carousel = start_command("press.json queue")
    wait_for_work(flash, "logo1")
    jam_in_next_turn(flash)
    on_rig((edit rig) => {
      rig.scorch_in_turn(9s)
      rig.reach_next_stop()
      rig.free_all()
    })

    carousel.type_text("found drive done\nclear\n")
    wait(1s)
    expect carousel.stdout().lines().last_items(2) == [
      "spoiled logo2: overheated at flash",
      "jam at flash: it heated for 9000 ms, perhaps in mid-turn, so look at the garments there and on both sides",
    ]

    carousel.type_text("spoil logo1\nclear\n")
    expect_ending(carousel, [], rejects: ["logo1", "logo2"])
  })
}

test "heat in mid-turn replaces the jam for spoiling too many in a row" with scenarios {
  with_files(() => {
    write_file("press.json", press_file.replace(`"jobs"`, `"spoil_limit": 1, "jobs"`))
    write_file("queue", "logo1 logo\nlogo2 logo\n")
    carousel = start_command("press.json queue")
    wait_for_work(flash, "logo1")
    jam_in_next_turn(flash)
    on_rig((edit rig) => {
      rig.reach_next_stop()
      rig.scorch(15s)  // Only the shirt that has just arrived is burnt.
      rig.free_all()
    })

    carousel.type_text("found drive done\nclear\n")
    wait(1s)
    expect carousel.stdout().lines().last_items(2) == [
      "spoiled logo2: overheated at flash",
      "jam at flash: it heated for 15000 ms, perhaps in mid-turn, so look at the garments there and on both sides",
    ]

    carousel.type_text("status\n")
    wait_to_read(carousel, "  flash: heated_in_turn, logo2 (spoiled)")
    carousel.type_text("clear\n")
    expect_ending(carousel, ["logo1"], rejects: ["logo2"])
    expect not carousel.stdout().contains("it keeps spoiling garments")
  })
}
