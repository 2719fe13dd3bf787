// Whole runs of the real main, with the rig as its machinery. controller/ has more, by topic.
import server/scenarios { start_command, wait }
import ./rig { white }
import ./workshop {
  Floor, expect_ending, heard_since, on_rig, wait_for_work, wait_to_read, whole_queue,
  with_dark_shirt, with_files, with_press,
}

with Floor = workshop.new()

test "the queue is printed, along with what the operator adds later" with scenarios {
  with_press(carousel => {
    wait_to_read(carousel, "finished logo4")
    wait(1m)
    carousel.type_text("add plain5 plain\n")
    expect_ending(carousel, whole_queue + ["plain5"])
    expect not carousel.stdout().contains("jam")
  })
}

test "a second coat that never began is ordered again, and makes two in all" with scenarios {
  with_dark_shirt(carousel => {
    wait_to_read(carousel, "done dark1 at flash")
    on_rig((edit rig) => rig.balk(white, 1))
    expect_ending(carousel, ["dark1"])
    expect heard_since(0, "print").size == 4 and carousel.stdout().count("done dark1 at white") == 2
    expect carousel.stdout().contains("turned\nlap dark1 2 of 2\n") and Floor.read().step == 11
  })
}

test "a second run doesn't use the first run's tickets" with scenarios {
  with_files(() => {
    expect_ending(start_command("press.json queue"), whole_queue)
    first = Floor.read().heard
    expect_ending(start_command("press.json queue"), whole_queue + whole_queue)
    expect not heard_since(first.size, "").any(line => first.has(line))
  })
}

test "a second run on the press file is refused, and the first goes on" with scenarios {
  with_press(carousel => {
    wait_for_work(white, "logo1")
    second = start_command("press.json queue")
    expect second.wait_for_exit(1s) == 2
    expect second.stdout() == "" and second.stderr().contains("already running")

    // A machine would have dropped the first run's connection for a newer one.
    expect_ending(carousel, whole_queue)
    expect carousel.stdout().count("connected to") == 7
  })
}
