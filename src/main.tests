// These tests run the real main on a simulated computer.
import file_details
import io
import sim
import server/scenarios { CommandResult, HostProcess, run_command, start_command, write_file }

const demo_press: Str = embed "../demo/press.json"

fn with_files(scene: fn()) {
  files: [(Str, [u8])] = [("press.json", demo_press)]
  scenarios.run(main, autostart: false, settings: ["HOME=/home/op"], files: files, scene)
}

// For a test that expects the whole output. Nothing listens at the machines' addresses, so a run
// that lasts prints "no connection" lines. With no delays, its input ends before the first of them.
fn with_exact_output(scene: fn()) {
  sim.set_max_delay(0ms)
  with_files(scene)
}

test "with nothing to do and no operator, it ends at once" with scenarios {
  with_files(() => { expect run_command("press.json").exit_code == 0 })
}

test "a mistake in the queue file is refused before anything starts" with scenarios {
  with_files(() => {
    write_file("queue", "a logo\nb mug\n")
    expect run_command("press.json queue")
      == CommandResult { exit_code: 2, stderr: "carousel: queue:2: there's no job named mug\n" }
    expect run_command("press.json missing").exit_code == 2
  })
}

test "a queue file's lines are counted with the blank ones, even if they end in CR LF"
    with scenarios {
  with_files(() => {
    write_file("queue.txt", "tee-1 logo\r\n\r\ntee-1 plain\r\n")
    stderr = "carousel: queue.txt:3: tee-1 is already queued or aboard\n"
    expect run_command("press.json queue.txt") == CommandResult { exit_code: 2, stderr }
  })
}

// Each row is an edit of the demo's press file, and part of the message that it earns.
table BadPress   | from: Str        | to: Str            | message: Str {
  not_json       | `"drive"`        | `drive`            | "press.json"
  unknown_field  | `"retries"`      | `"retrys"`         | "isn't allowed here"
  unknown_kind   | `"cool",`        | `"iron",`          | "kind"
  spaced_name    | `"loader"`       | `"the loader"`     | "must be one word"
  same_name      | `"name": "red"`  | `"name": "white"`  | "the name white is already in use"
  named_drive    | `"loader"`       | `"drive"`          | "the name drive is already in use"
  no_loader      | `"load",`        | `"cool",`          | "the first station, and no other"
  second_loader  | `"cool",`        | `"load",`          | "the first station, and no other"
  no_unloader    | `"unload",`      | `"cool",`          | "the last station, and no other"
  bad_address    | `127.0.0.1:7302` | `nowhere`          | "nowhere isn't HOST:PORT"
  same_address   | `7302`           | `7300`             | "two machines have the address"
  drives_address | `7305`           | `7300`             | "two machines have the address 127.0.0.1:7300"
  same_job       | `"plain"`        | `"logo"`           | "two jobs are named logo"
  unknown_color  | `["red"]`        | `["blue"]`         | "job plain: there's no station named blue"
  color_twice    | `["red"]`        | `["red", "red"]`   | "job plain: red is repeated"
  backward       | `["red"]`        | `["red", "white"]` | "out of the carousel's order"
  lists_unloader | `["red"]`        | `["unloader"]`     | "unloader handles every garment"
  no_flash_time  | `["red"]`        | `["flash"]`        | "flash needs a flash_ms above 0"
  low_limit      | `1000`           | `400`              | "a heat_limit_ms above that"
  no_cool_time   | `["red"]`        | `["fan"]`          | "fan needs a cool_ms above 0"
  no_timeout     | `2000`           | `0`                | "timeout_ms"
}

test "a mistake in the press file is refused" with scenarios {
  bad = each(BadPress.all)
  with_files(() => {
    write_file("press.json", demo_press.replace(bad.from, bad.to))
    result = run_command("press.json")
    expect result.exit_code == 2 and result.stdout == ""
    expect result.stderr.contains(bad.message)
  })
}

// Runs with one more job, named "odd", which has those fields.
fn run_with_job(fields: Str) -> CommandResult {
  job = `{ "name": "odd", "flash_ms": 400, "heat_limit_ms": 1000` + fields + `}, `
  write_file("press.json", demo_press.replace(`"jobs": [`, `"jobs": [` + job))
  run_command("press.json")
}

fn run_with_second_lap(lap: Str) -> CommandResult {
  run_with_job(`, "laps": [{ "stations": ["white", "flash"] }, ` + lap + `]`)
}

test "a job has either stations or some laps" with scenarios {
  (fields, message) = each<(Str, Str)>(
    ("", "it needs stations or laps, and not both"),
    (
      `, "stations": ["red"], "laps": [{ "stations": [] }]`,
      "it needs stations or laps, and not both",
    ),
    (`, "stations": [], "laps": []`, "it needs stations or laps, and not both"),
    (`, "laps": []`, "it needs at least one lap"),
  )

  with_files(() => {
    expect run_with_job(fields)
      == CommandResult { exit_code: 2, stderr: "carousel: job odd: {message}\n" }
  })
}

table BadLap    | lap: Str                                   | message: Str {
  color_twice   | `{ "stations": ["white", "flash", "white"] }` | "lap 2: white is repeated"
  at_limit      | `{ "stations": ["flash"], "flash_ms": 1000 }` | "lap 2: flash needs"
  no_flash_time | `{ "stations": ["flash"], "flash_ms": 0 }` | "lap 2: flash needs"
  no_cool_time  | `{ "stations": ["fan"] }`                  | "lap 2: fan needs"
  lists_loader  | `{ "stations": ["loader"] }`               | "lap 2: loader handles"
  no_stations   | `{}`                                       | "stations"
  negative_time | `{ "stations": [], "cool_ms": -1 }`        | "cool_ms"
  null_time     | `{ "stations": [], "flash_ms": null }`     | "flash_ms"
  own_limit     | `{ "stations": [], "heat_limit_ms": 9 }`   | "isn't allowed here"
}

test "a mistake in a lap is refused, and names the job" with scenarios {
  bad = each(BadLap.all)
  with_files(() => {
    result = run_with_second_lap(bad.lap)
    expect result.exit_code == 2 and result.stdout == ""
    expect result.stderr.starts_with("carousel: job odd") and result.stderr.contains(bad.message)
  })
}

test "a lap may be empty, and may have times of its own" with scenarios {
  laps = `{ "stations": ["flash", "red"], "flash_ms": 999 }, { "stations": [] },`
    + `{ "stations": ["white", "fan"], "cool_ms": 1 }`
  with_exact_output(() => {
    expect run_with_second_lap(laps) == CommandResult { exit_code: 0 }
  })
}

test "a press needs only a loader and an unloader, and blank lines are skipped" with scenarios {
  press =
    `{ "drive": "127.0.0.1:7300", "jobs": [{ "name": "blank", "stations": [] }], "stations": [`
      + `{ "name": "on", "kind": "load", "address": "127.0.0.1:7301" },`
      + `{ "name": "off", "kind": "unload", "address": "127.0.0.1:7302" }] }`
  stdout = "status: idle, 0 queued\n  on: idle\n  off: idle\n  drive: idle\n"
    + "refused: there's no job named plain\nstopping\n"
  with_exact_output(() => {
    write_file("press.json", press)
    write_file("queue.txt", "\n  \n")
    expect run_command("press.json queue.txt", input: "\n   status  \nadd tee-1 plain\nstop\n")
      == CommandResult { exit_code: 0, stdout }
  })
}

fn run_with_spoil_limit(value: Str) -> CommandResult {
  write_file(
    "press.json",
    demo_press.replace(`"retries"`, `"spoil_limit": ` + value + `, "retries"`),
  )
  run_command("press.json")
}

test "the spoil limit is a whole number from 1" with scenarios {
  value = each("0", "2.5", "-1", `"3"`, "null", "true", "99999999999999999999")
  with_exact_output(() => {
    result = run_with_spoil_limit(value)
    expect result.exit_code == 2 and result.stdout == "" and result.stderr.contains("spoil_limit")
    expect run_with_spoil_limit("1") == CommandResult { exit_code: 0 }
  })
}

test "with no jam, a turn can't be found done" with scenarios {
  with_exact_output(() => {
    expect run_command("press.json", input: "found drive done\nstop\n")
      == CommandResult { exit_code: 0, stdout: "refused: no work is in doubt at drive\nstopping\n" }
  })
}

test "with no jam, nothing can be spoiled, cleared or found at a station" with scenarios {
  (input, stdout) = each<(Text, Text)>(
    ("spoil tee-1\nclear\n", "refused: the press isn't jammed\n".repeat(2)),
    (
      "found flash done\nfound flash untouched\nfound unloader done\n",
      "refused: no work is in doubt at flash\n".repeat(2)
        + "refused: no work is in doubt at unloader\n",
    ),
  )

  with_exact_output(() => {
    expect run_command("press.json", input: input) == CommandResult { exit_code: 0, stdout }
  })
}

test "a burst is answered in order, and the next run may spell the path another way"
    with scenarios {
  ids = List.filled_by(100, n => "t{100 - n}")
  machines = ["loader", "white", "flash", "fan", "red", "unloader", "drive"]
  status = "status: idle, 0 queued\n" + machines.map(name => "  {name}: idle\n").join("")
  input = ids.map(id => "cancel {id}\n").join("") + "status\nstop\n"
  stdout = ids.map(id => "refused: {id} isn't queued\n").join("") + status + "stopping\n"
  with_exact_output(() => {
    write_file("shop/press.json", demo_press)
    expect run_command("shop/press.json", input: input) == CommandResult { exit_code: 0, stdout }
    expect run_command("./shop/press.json", input: "status\n")
      == CommandResult { exit_code: 0, stdout: status }
  })
}

const commands =
  "refused: the commands are add GARMENT JOB, cancel GARMENT, status, spoil GARMENT, "
    + "found MACHINE done|untouched, clear, stop\n"

test "a finding needs a good name and a known word, and a clear needs nothing more" with scenarios {
  input = "found drive untouched\nfound dryer done\nfound flash partial\n"
    + "found fl/ash done\nspoil tee/1\nclear now\n"
  stdout = "refused: no work is in doubt at drive\nrefused: no work is in doubt at dryer\n"
    + commands
    + "refused: a name has only letters, digits and . _ -\n".repeat(2)
    + commands
  with_exact_output(() => {
    expect run_command("press.json", input: input) == CommandResult { exit_code: 0, stdout }
  })
}

test "a cancel needs one good name, of a garment that's queued" with scenarios {
  (input, stdout) = each<(Text, Text)>(
    ("cancel tee-1\n", "refused: tee-1 isn't queued\n"),
    ("cancel\ncancel tee-1 tee-2\nhelp\n", commands.repeat(3)),
    ("cancel tee/1\n", "refused: a name has only letters, digits and . _ -\n"),
  )

  with_exact_output(() => {
    expect run_command("press.json", input: input) == CommandResult { exit_code: 0, stdout }
  })
}

test "neither a job nor a garment that was refused can be canceled" with scenarios {
  stdout = """
    refused: there's no job named gold
    refused: tee-1 isn't queued
    refused: plain isn't queued
    status: idle, 0 queued
      loader: idle
      white: idle
      flash: idle
      fan: idle
      red: idle
      unloader: idle
      drive: idle

    """
  with_exact_output(() => {
    expect run_command("press.json", input: "add tee-1 gold\ncancel tee-1\ncancel plain\nstatus\n")
      == CommandResult { exit_code: 0, stdout }
  })
}

// At first, press.json is a link to a/press.json, and shop is one to the folder a. b/press.json is
// a copy, and other.json has other machines.
table Route   | path: Str {
  file_link   | "press.json"
  folder_link | "shop/press.json"
  in_a        | "a/press.json"
  in_b        | "b/press.json"
  other_press | "other.json"
}

table Prefix  | text: Str {
  bare        | ""
  dot         | "./"
  full        | "/here/"
  untidy      | "/here/.//"
  up_and_back | "../here/"
}

type Shelf = a | b

type Move =
  | start(Route, Prefix)
  | end(Route, is_killed: Bool)
  | save_anew(Shelf)
  | point_file(Shelf)
  | point_folder(Shelf)
  | save_over_link
  | remove_file

fn relink(name: Path, target: Path) {
  io.remove(name)
  file_details.make_symlink(target, name)
}

data Running { process: HostProcess, paths: List<Text> }

// Makes each move, and expects a run to be refused just if it shares a path with one under way.
fn play_moves(moves: [Move]) {
  with_files(() => {
    write_file("other.json", demo_press.replace("730", "740"))
    for shelf in Shelf.all { write_file("{shelf.name}/press.json", demo_press) }
    relink("press.json", "a/press.json")
    relink("shop", "a")
    var runs = Map<Route, Running>(), file: Text? = "a/press.json", folder = Shelf.a
    for move in moves {
      match move {
        :start(route, prefix) => {
          real: Text? = match route {
            :file_link => file
            :folder_link => "{folder.name}/press.json"
            :in_a | :in_b | :other_press => Text(route.path)
          }

          paths: List<Text> = [route.path, real else route.path]
          process = start_command("{prefix.text}{route.path}")
          code = process.wait_for_exit(100ms)
          is_taken = runs.any((_, run) => run.paths.any(path => paths.has(path)))
          expect process.stderr().contains("already running") == is_taken
          if is_taken or real is none {
            expect code == 2 and process.stdout() == ""
          } else {
            expect code is none and process.stderr() == ""
            runs[route] = Running { process, paths }
          }
        }
        :end(route, is_killed) => if runs.swap_remove(route) is some(run) {
          if is_killed { run.process.signal(:kill) } else { run.process.close_input() }
          expect run.process.wait_for_exit(1s) is not none
        }
        :save_anew(shelf) => io.save("./{shelf.name}/press.json", demo_press)
        :point_file(shelf) => {
          relink("press.json", if shelf is :a { "a/press.json" } else { "b/press.json" })
          file = "{shelf.name}/press.json"
        }
        :point_folder(shelf) => {
          relink("shop", if shelf is :a { "a" } else { "b" })
          folder = shelf
        }
        :save_over_link => {
          io.remove("press.json")
          write_file("press.json", demo_press)
          file = "press.json"
        }
        :remove_file => {
          io.remove("press.json")
          file = none
        }
      }
    }
  })
}

test "whatever went before, a run is refused just if it shares a path with one under way" (
  moves: [Move; 20],
) with scenarios {
  set_time_limit(120s)
  play_moves(moves)
}

test "a lock outlasts a save of its file, ends with its run, and leaves other presses alone"
    with scenarios {
  (start, start_other) = (Move.start(:in_a, :bare), Move.start(:other_press, :bare))
  end = Move.end(:in_a, each(false, true))
  play_moves([start, start_other, :save_anew(:a), start, end, start_other, start, start])
}

test "if it can't lock, it warns and runs" with scenarios {
  with_files(() => {
    is_denied = each(false, true)
    scenarios.main_host().edit_disk((edit disk) => {
      if is_denied {
        disk.denied = ["/home/op/.local/state/carousel/locks"]
      } else {
        disk.has_flock = false
      }
    })

    result = run_command("press.json")
    expect result.exit_code == 0 and result.stderr.contains("warning: can't lock")
  })
}

test "with no home for its locks, it warns and runs" with scenarios {
  scenarios.run(main, autostart: false, files: [("press.json", demo_press)], () => {
    result = run_command("press.json")
    expect result.exit_code == 0 and result.stderr.contains("warning: can't lock")
  })
}
