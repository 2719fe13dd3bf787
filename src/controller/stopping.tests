// Whole runs that end early, at a signal, with no operator or with no output.
import unix
import server/scenarios { wait }
import ../rig { red, white }
import ../workshop { Floor, expect_ending, on_rig, wait_for_work, with_press }

with Floor = workshop.new()

test "a signal stops the loading, and what's aboard is finished" with scenarios {
  signal = each(unix.SignalKind.int, :term, :hup)
  with_press(carousel => {
    wait_for_work(white, "logo1")
    carousel.signal(signal)
    wait(1s)
    carousel.signal(signal)  // A second one changes nothing.
    expect carousel.wait_for_exit(2m) == 0
    expect Floor.read().good == ["logo1", "logo2"] and Floor.read().is_empty()
    expect carousel.stdout().ends_with("unstarted plain3 plain\nunstarted logo4 logo\n")
  })
}

test "a jam during a shutdown can still be cleared" with scenarios {
  with_press(carousel => {
    wait_for_work(white, "logo1")
    carousel.signal(:term)
    on_rig((edit rig) => rig.jam(red))
    expect carousel.wait_for_exit(2m) is none
    on_rig((edit rig) => rig.free_all())
    carousel.type_text("clear\n")
    expect carousel.wait_for_exit(2m) == 0 and Floor.read().good == ["logo1", "logo2"]
  })
}

test "two jams, a signal and the operator can all come at once" with scenarios {
  with_press(carousel => {
    wait_for_work(white, "logo2")
    simulate(only: [], () => {
      on_rig((edit rig) => {
        rig.jam(white)
        rig.jam(red)
      })

      carousel.signal(:term)
      carousel.type_text("clear\nadd plain5 plain\nclear\n")
      wait(200ms)
    })

    wait(10s)

    // The machines haven't been freed, so no `clear` can have got the press going.
    expect Floor.read().step == 2
    on_rig((edit rig) => rig.free_all())
    wait(1s)
    carousel.type_text("clear\n")
    expect_ending(carousel, ["logo1", "plain3"], rejects: ["logo2"])
    expect carousel.stdout().lines().has("unstarted logo4 logo")
  })
}

test "a jam with no operator ends the run, and lists what's left" with scenarios {
  with_press(carousel => {
    carousel.close_input()
    wait_for_work(white, "logo2")
    on_rig((edit rig) => rig.jam(white))
    expect carousel.wait_for_exit(2m) == 1
    expect carousel.stdout().lines().last_items(4) == [
      "stranded logo1 at flash",
      "stranded logo2 at white",
      "stranded plain3 at loader",
      "unstarted logo4 logo",
    ]
  })
}

test "if the output is closed, what's aboard is finished and reported" with scenarios {
  with_press(carousel => {
    wait_for_work(white, "logo1")
    carousel.close_output()
    expect carousel.wait_for_exit(2m) == 3
    expect Floor.read().good == ["logo1", "logo2"] and Floor.read().is_empty()
    expect carousel.stderr().contains("finished logo2\nunstarted plain3 plain\n")
  })
}
