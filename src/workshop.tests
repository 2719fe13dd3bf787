// Runs the real main on a simulated computer, with the rig across a simulated network. A file of
// tests that uses this begins with `with Floor = workshop.new()`.
import conns { Conns }
import net
import tasks
import server/scenarios { HostProcess, becomes_true, start_command, wait, write_file }
import ./main
import ./rig { Rig }

pub const press_file: Str = embed "rig.json"
const queue_file = "logo1 logo\nlogo2 logo\nplain3 plain\nlogo4 logo\n"
pub const whole_queue: List<Text> = ["logo1", "logo2", "plain3", "logo4"]

pub shared port Floor = Workshop { read, change }

pub type Workshop { rig: Rig }

pub fn Workshop.read(self) -> Rig { @rig }

pub fn Workshop.change(edit self, take rig: Rig) { @rig = rig }

pub fn new() -> Workshop { Workshop { rig: Rig.new() } }

pub fn on_rig(act: nonblocking fn(edit Rig)) {
  var rig = Floor.read()
  act(edit rig)
  Floor.change(rig)
}

// Serves each machine's newest connection. A key is a machine's place and a serial number.
fn serve_rig() {
  listeners = List.filled_by(7, place => {
    net.listen("127.0.0.1", net.Port.of(7300 + place) else panic("it's a port")) catch e {
      panic("{e}")
    }
  })

  ids = listeners.map(listener => listener.id())
  var all = Conns<(Int, Int)>.new(conns.Limits {
    max_unsent_bytes: 1 << 20,
    max_connections: 100,
    idle_timeout: forever,
    write_timeout: forever,
  })

  var serials = List.filled(7, 0), unread = List.filled(7, Text()), last = Clock.monotonic()
  while not tasks.is_canceled() {
    tasks.limit_waits(100ms, () => all.wait_and_accept(ids))
    var rig = Floor.read()
    rig.pass(Clock.monotonic() - last)
    last = Clock.monotonic()
    while all.next() is some(event) {
      match take event {
        :accepted(connection, listener) => {
          place = ids.find(listener) else panic("it's one of the listeners")
          all.abort((place, serials[place]))
          serials[place] += 1
          unread[place] = ""
          _ = all.add((place, serials[place]), connection)
        }
        :data((place, serial), bytes) => if serial == serials[place] {
          (lines, rest) = concat([unread[place], bytes]).cut_last('\n')
          if rest is not none {
            for line in lines.utf8_lossy().lines() { rig.receive(place, line) }
          }

          unread[place] = (rest else lines).utf8_lossy()
        }
        :read_closed(key) => all.abort(key)
        :writable(_) | :closed(_, _) => {}
      }
    }

    for place, serial in serials {
      if rig.take_unplugged(place) { all.abort((place, serial)) }
      for line in rig.take_said(place) { _ = all.send((place, serial), "{line}\n") }
    }

    Floor.change(rig)
  }
}

pub fn with_files(scene: fn()) {
  files: [(Str, [u8])] = [("press.json", press_file), ("queue", queue_file)]
  settings: [Str] = ["HOME=/home/op"]
  scenarios.run(
    main.main,
    autostart: false,
    settings: settings,
    files: files,
    beside: serve_rig,
    scene,
  )
}

pub fn with_press(scene: fn(HostProcess)) {
  with_files(() => scene(start_command("press.json queue")))
}

pub fn with_dark_shirt(scene: fn(HostProcess)) {
  with_files(() => {
    write_file("queue", "dark1 dark\n")
    scene(start_command("press.json queue"))
  })
}

pub fn wait_to_read(carousel: HostProcess, line: Str) {
  expect becomes_true(2m, () => carousel.stdout().lines().has(line))
}

// This looks more often than `becomes_true`, so that it can catch a machine in mid-work.
fn wait_for_rig(is_ready: fn(Rig) -> Bool) {
  var steps = 0
  while not is_ready(Floor.read()) {
    steps += 1
    expect steps < 1000
    wait(100ms)
  }
}

pub fn wait_for_work(place: Int, id: Str) { wait_for_rig(rig => rig.is_working_on(place, id)) }

pub fn wait_for_turns(count: Int) { wait_for_rig(rig => rig.step >= count) }

// Jams that station during the next turn, and waits until the drive has been halted and has said
// so.
pub fn jam_in_next_turn(place: Int) {
  wait_for_work(rig.drive, "")
  on_rig((edit rig) => rig.jam(place))
  expect becomes_true(1s, () => Floor.read().is_between_stops)
  wait(1s)
}

// Returns the lines that have reached a machine since the first `count`, and that begin so.
pub fn heard_since(count: Size, start: Str) -> List<Text> {
  Floor.read().heard[count..].filter(line => line.starts_with(start))
}

// The same for all but the checks, and without their tickets.
pub fn orders_since(count: Size) -> List<Text> {
  heard_since(count, "").filter(line => not line.starts_with("check")).map(line => {
    var words = line.words().list()
    _ = words.remove(1)
    words.join(" ")
  })
}

pub fn expect_ending(carousel: HostProcess, good: [Text], rejects: [Text] = []) {
  carousel.close_input()
  expect carousel.wait_for_exit(5m) == 0
  expect Floor.read().good == good and Floor.read().rejects == rejects
  expect Floor.read().is_empty() and carousel.stderr() == ""
}
