// What the operator types and reads.
import ./garment { Damage }
import ./layout { Name }
import ./machine { Fault }
import ./notice { Notice, Refusal }
import ./orders { Finding }
import ./press { Press }

const usage = "add GARMENT JOB, cancel GARMENT, status, spoil GARMENT, found MACHINE done|untouched, clear, stop"

// Carries out one line, and returns the lines of its answer, apart from the press's notices.
pub fn obey(edit press: Press, line: Str, now: MonotonicTime) -> List<Text> {
  run_command(edit press, line.words().list(), now) catch e { ["refused: {explain(e)}"] }
}

fn run_command(edit press: Press, words: [Str], now: MonotonicTime) -> List<Text> {
  match words {
    [] => {}
    ["status"] => return status(press)
    ["add", id, job] => press.add(name(id), name(job))
    ["cancel", id] => press.cancel(name(id))
    ["spoil", id] => press.spoil(name(id))
    ["found", machine, word] if Finding.from_name(word) is some(finding) => {
      press.record_finding(name(machine), finding)
    }
    ["clear"] => press.clear_jam(now)
    ["stop"] => press.stop()
    else => fail Refusal.unknown_command
  }

  []
}

pub data BadQueue { line_number: Int, reason: Text }

// Adds the garments of a queue file, which has a garment and its job on each line.
pub fn add_queue(edit press: Press, text: Str) {
  for index, line in text.lines() {
    if line.is_blank() { continue }
    [id, job] = line.words().list()
      else fail BadQueue { line_number: index + 1, reason: "expected a garment and its job" }
    press.add(name(id), name(job)) catch refusal {
      fail BadQueue { line_number: index + 1, reason: explain(refusal) }
    }
  }
}

fn name(word: Str) -> Name { Name.of(word) else fail Refusal.bad_name }

fn status(press: Press) -> List<Text> {
  state = if press.is_jammed() { "jammed" } else if press.is_empty() { "idle" } else { "running" }
  stopping = if press.is_stopping { ", stopping" } else { "" }
  var lines: List<Text> = ["status: {state}{stopping}, {press.queue.size} queued"]
  for place in 0..=press.drive_place() {
    machine = press.machine(place)
    var line = "  {press.name(place)}: "
    line.add(
      if machine.fault is some(fault) {
        fault.name
      } else if machine.task is not none {
        "awaited"
      } else if machine.standing is :clear {
        "clear"
      } else {
        "idle"
      }
    )

    if press.posts.get(place)?.garment is some(garment) {
      line.add(", {garment.id}")
      total = garment.job.laps.size
      if total > 1 { line.add(" (lap {garment.lap_number} of {total})") }
      if garment.is_spoiled() { line.add(" (spoiled)") }
    }

    lines.push(line)
  }

  lines
}

pub fn notice_line(notice: Notice) -> Text {
  match notice {
    :queued(id) => "queued {id}"
    :canceled(id) => "canceled {id}"
    :turned => "turned"
    :lap(id, number, total) => "lap {id} {number} of {total}"
    :worked(id, station) => "done {id} at {station}"
    :spoiled(id, damage) => "spoiled {id}: {describe_damage(damage)}"
    :finished(id) => "finished {id}"
    :rejected(id, damage) => "rejected {id}: {describe_damage(damage)}"
    :jam(machine, fault) => "jam at {machine}: {describe_fault(machine, fault)}"
    :resumed => "resumed"
    :stopping => "stopping"
    :stranded(id, station) => "stranded {id} at {station}"
    :unstarted(id, job) => "unstarted {id} {job}"
  }
}

fn describe_damage(damage: Damage) -> Text {
  match damage {
    :half_printed(station) => "half printed at {station}"
    :overheated(station) => "overheated at {station}"
    :seen_by_operator => "the operator said so"
  }
}

fn describe_fault(machine: Name, fault: Fault) -> Text {
  match fault {
    :jammed => "it's stuck"
    :silent => "it doesn't answer"
    :failing => "it keeps failing"
    :dropping => "it keeps losing its connection"
    :spoiling => "it keeps spoiling garments"
    :heated(id, heat) => "it heated {id} for {heat.ms()} ms"
    :heated_in_turn(heat) => "it heated for {heat.ms()} ms, perhaps in mid-turn, so look at the garments there and on both sides"
    :misplaced(id) => "take {id} out of the good ones"
    :in_doubt => "look at its work, and type: found {machine} done|untouched"
  }
}

fn explain(refusal: Refusal) -> Text {
  match refusal {
    :unknown_command => "the commands are {usage}"
    :bad_name => "a name has only letters, digits and . _ -"
    :no_such_job(job) => "there's no job named {job}"
    :id_in_use(id) => "{id} is already queued or aboard"
    :stopping => "the press is stopping"
    :not_jammed => "the press isn't jammed"
    :needs_inspection(machine) => describe_fault(machine, :in_doubt)
    :nothing_to_find(machine) => "no work is in doubt at {machine}"
    :not_aboard(id) => "{id} isn't aboard"
    :not_queued(id) => "{id} isn't queued"
    :being_loaded(id) => "the loader hasn't reported on {id} yet"
    :already_aboard(id) => "{id} is already aboard"
  }
}
