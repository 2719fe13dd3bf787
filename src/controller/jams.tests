// Whole runs with a machine that jams, restarts or falls silent.
import server/scenarios { start_command, wait, write_file }
import ../rig { flash, red, white }
import ../workshop {
  Floor, expect_ending, heard_since, jam_in_next_turn, on_rig, orders_since, press_file,
  wait_for_work, wait_to_read, whole_queue, with_files, with_press,
}

with Floor = workshop.new()

test "a jam spoils the shirts under the print head and the stuck heater" with scenarios {
  with_press(carousel => {
    wait_for_work(white, "logo2")
    on_rig((edit rig) => {
      rig.jam(white)
      rig.jam(flash)
    })

    wait_to_read(carousel, "jam at flash: it's stuck")
    wait(1m)
    on_rig((edit rig) => rig.free_all())
    wait_to_read(carousel, "spoiled logo1: overheated at flash")
    carousel.type_text("clear\n")
    expect_ending(carousel, ["plain3", "logo4"], rejects: ["logo1", "logo2"])
    wait_to_read(carousel, "rejected logo2: half printed at white")
  })
}

test "a jam overrules the last report of a step, if it comes right behind it" with scenarios {
  with_press(carousel => {
    on_rig((edit rig) => rig.slow_down(white, 5s))
    wait_for_work(white, "logo1")
    wait(3s)
    count = Floor.read().heard.size
    on_rig((edit rig) => {
      rig.pass(3s)
      rig.jam(white)
    })

    wait(1m)
    expect carousel.stdout().contains("done logo1 at white") and heard_since(count, "") == []
  })
}

test "a halted turn that's finished by hand isn't ordered again" with scenarios {
  with_files(() => {
    write_file("queue", "logo1 logo\nlogo2 logo\nlogo3 logo\n")
    carousel = start_command("press.json queue")
    wait_for_work(white, "logo1")
    jam_in_next_turn(red)
    on_rig((edit rig) => {
      rig.reach_next_stop()
      rig.free_all()
    })

    count = Floor.read().heard.size
    carousel.type_text("found drive done\nfound drive done\nclear\n")
    wait_to_read(carousel, "resumed")
    expect carousel.stdout().contains("turned\nrefused: no work is in doubt at drive\nresumed\n")

    expect_ending(carousel, ["logo1", "logo2", "logo3"])
    orders = orders_since(count)
    expect orders[..3].sorted() == ["flash logo1 4000", "load logo3", "print logo2"]
    expect orders[3] == "turn"
  })
}

test "a station that restarts in mid-print has the operator look" with scenarios {
  with_press(carousel => {
    wait_for_work(red, "logo2")
    on_rig((edit rig) => {
      rig.restart(red)
      rig.unplug(red)
    })

    wait_to_read(carousel, "jam at red: look at its work, and type: found red done|untouched")
    carousel.type_text("spoil logo2\nfound red done\nclear\n")
    expect_ending(carousel, ["logo1", "plain3", "logo4"], rejects: ["logo2"])
  })
}

test "a silent station holds the press until the operator clears it" with scenarios {
  with_press(carousel => {
    on_rig((edit rig) => rig.slow_down(white, 45s))
    wait_to_read(carousel, "jam at white: it doesn't answer")
    wait(2m)
    expect Floor.read().step == 1
    carousel.type_text("clear\n")
    expect_ending(carousel, whole_queue)
  })
}

test "the press file sets how soon a silent station jams the press" with scenarios {
  with_files(() => {
    write_file(
      "press.json",
      press_file.replace(`"jobs"`, `"timeout_ms": 3000, "retries": 4, "jobs"`),
    )
    carousel = start_command("press.json queue")
    on_rig((edit rig) => rig.slow_down(white, 1h))
    wait_for_work(white, "logo1")
    wait(14s)
    expect not carousel.stdout().contains("jam at")
    wait(1s)
    expect carousel.stdout().contains("jam at white: it doesn't answer")
  })
}
