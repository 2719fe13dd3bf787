// Whole runs with connections that are lost or refused.
import fake_net { Network }
import sim
import server/scenarios { wait }
import ../rig { red, white }
import ../workshop {
  Floor, expect_ending, heard_since, on_rig, wait_for_work, wait_to_read, whole_queue, with_press,
}

with Floor = workshop.new()

test "a report that's lost with its connection is asked for, and not printed again" with scenarios {
  with_press(carousel => {
    wait_for_work(red, "logo1")
    on_rig((edit rig) => {
      rig.pass(1s)
      rig.unplug(red)
    })

    expect_ending(carousel, whole_queue)
    expect carousel.stdout().contains("no connection to red")
  })
}

test "a station that has confirmed and then drops out holds up the turn" with scenarios {
  with_press(carousel => {
    on_rig((edit rig) => rig.slow_down(white, 5s))
    wait_for_work(white, "logo1")
    count = Floor.read().heard.size
    Network.opens(7300 + red, Sim.now() + 60_000)  // It refuses connections for a minute.
    on_rig((edit rig) => rig.unplug(red))
    wait_to_read(carousel, "jam at red: it doesn't answer")
    expect carousel.stdout().contains("done logo1 at white") and heard_since(count, "turn") == []

    wait(1m)
    carousel.type_text("clear\n")
    expect_ending(carousel, whole_queue)
  })
}

test "a station that talks nonsense is redialed" with scenarios {
  line = each("ready", "done 3", "x".repeat(2000))
  with_press(carousel => {
    wait_for_work(white, "logo1")
    on_rig((edit rig) => rig.say(white, line))
    expect_ending(carousel, whole_queue)
    expect carousel.stdout().count("connected to white") == 2
  })
}

test "a machine that loses its connection after every report jams the press" with scenarios {
  place = each(white, rig.drive)
  with_press(carousel => {
    on_rig((edit rig) => rig.babble(place))
    carousel.close_input()
    expect carousel.wait_for_exit(1m) == 1
    expect carousel.stdout().count("jam at") == 1
    expect carousel.stdout().contains("jam at {rig.names[place]}: it keeps losing its connection")
  })
}
