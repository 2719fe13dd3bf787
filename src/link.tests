// These tests play one machine, and the controller's side of the mail, around a real link.
import fake_net
import queue
import ./mail { Bulletin, News, Trays }
import ./orders { Order, Report }

const place = 1

with fake_net, News = queue.Queue<Bulletin>.new(16), Outboxes = Trays.new(3)

// Runs the scene while the link keeps trying to connect to port 7301.
fn with_link(scene: fn()) {
  address = settings.parse_peer("127.0.0.1:7301") else panic("it's an address")
  link = Link { place, address, is_flash: false, run: Run { tag: "ab" } }
  tasks.cancel_when(() => tasks.limit_waits(1m, scene), () => link.keep_connected())
}

fn listen() -> net.Conn {
  net.listen("127.0.0.1", 7301) catch e { panic("{e}") }
}

fn accept(listener: net.Conn) -> net.Conn {
  :ok(connection) = Net.accept(listener) else panic("the link never connected")
  connection
}

// Returns the lines that reach the machine in the next second.
fn received(connection: net.Conn) -> List<Text> {
  var reader = streams.LineReader.new_fail_fast(100), lines = List<Text>()
  tasks.limit_waits(1s, () => {
    while connection.next_line(edit reader) catch _ { false } {
      lines.push(reader.line().utf8_lossy())
    }
  })

  lines
}

fn send(connection: net.Conn, text: Str) {
  connection.add(text) catch e { panic("{e}") }
}

// Returns what the controller has been told, once a second has passed.
fn told() -> List<Bulletin> {
  _ = tasks.sleep(1s)
  var bulletins = List<Bulletin>()
  while queue.try_pop(mail.news) is :ok(bulletin) { bulletins.push(bulletin) }
  bulletins
}

fn post_print(number: Int, to: Size = place) {
  Outboxes.post(to, :order(Order { number, task: :print("a") }))
}

test "an order that was held up while the machine was out of reach is never sent" {
  with_link(() => {
    post_print(5)
    post_print(9, to: 0)
    expect told() is [:disconnected(1, _)]

    listener = listen()
    connection = accept(listener)
    expect told() == [:connected(place)]
    Outboxes.post(place, :reminder(:ask(5)))
    expect received(connection) == ["ask ab-5"]
    expect Outboxes.next(0) is not none  // Another machine's tray is left alone.
  })
}

test "an order that's left over from one connection isn't sent on the next" {
  listener = listen()
  with_link(() => {
    _first = accept(listener)
    expect told() == [:connected(place)]
    Outboxes.post(place, :reminder(:redial))
    post_print(5)

    second = accept(listener)
    expect told() == [:disconnected(place, "it has gone quiet"), :connected(place)]
    expect received(second) == []
  })
}

test "an order that's stuck in the network is lost with its connection" {
  listener = listen()
  with_link(() => {
    first = accept(listener)
    expect told() == [:connected(place)]
    Network.stop(1, 5000)
    post_print(5)
    Outboxes.post(place, :reminder(:redial))
    _ = tasks.sleep(10s)
    expect received(first) == []
  })
}

test "a halt never overtakes its order" {
  listener = listen()
  with_link(() => {
    connection = accept(listener)
    expect told() == [:connected(place)]
    Outboxes.post(place, :order(Order { number: 5, task: :turn }))
    Outboxes.post(place, :reminder(:halt(5)))
    expect received(connection) == ["turn ab-5", "halt ab-5"]
  })
}

test "reports and jams are passed on in order, but not a report from an earlier run" {
  listener = listen()
  with_link(() => {
    connection = accept(listener)
    send(connection, "done cd-5\njam\npartial ab-5\n")
    expect told()
      == [:connected(place), :jam(place), :report(place, Report { number: 5, outcome: :partial })]
  })
}

test "each lost connection is reported, and only once" {
  with_link(() => {
    for _ in 0..3 {
      expect told() is [:disconnected(1, _)]
      expect told() == []
      listener = listen()
      _connection = accept(listener)
      expect told() == [:connected(place)]
    }
  })
}
