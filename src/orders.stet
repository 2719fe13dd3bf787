// What the controller and a machine say to each other. A machine is a station or the drive.
import ./layout { Name }

pub type Task =
  | check  // Do nothing but confirm that you're clear.
  | load(Name)
  | print(Name)
  | flash(Name, Duration)
  | cool(Name, Duration)
  | unload(Name)
  | reject(Name)
  | turn  // Go on to the next stop.

// How an order ended. With any of these, the machine has finished with it for good.
pub type Outcome =
  | done
  | partial    // It stopped partway.
  | untouched  // It never began.
  | unknown    // It has restarted, and doesn't remember.

// What the operator found, after an order that ended in doubt.
pub table Finding | outcome: Outcome {
  done            | :done
  untouched       | :untouched
}

claim every finding: Finding {
  finding.outcome == if finding is :done { Outcome.done } else { :untouched }
}

// `heat` is how long a flash station's heat was really on for that order. For a check, it's all
// the heat that no earlier report gave.
pub data Report { number: Int, outcome: Outcome, heat: Duration = 0s } where heat >= 0s

// Each machine's orders are numbered from 1, and a retry gets a new number.
pub data Order { number: Int, task: Task }

// What's done about an order that has no report yet. None of these can start any work.
pub type Reminder =
  | ask(number: Int)    // Repeat your report.
  | halt(number: Int)   // Stop now, and report.
  | check(number: Int)  // A check is harmless, so it's just sent again.
  | redial              // The connection may be dead, so make a new one.

// Work that can be cut short and resumed, and that does harm if it runs on. A print is never
// halted, since that would spoil it.
pub fn Task.may_halt(self) -> Bool { self is :flash(_, _) | :turn }

// Whether it takes a person to see what an order left behind.
pub table needs_inspection(task: Task, outcome: Outcome) -> Bool {
  _                                    | :done or :untouched => false
  :check or :cool(_, _)                | _                   => false
  :load(_) or :unload(_) or :reject(_) | _                   => true
  _                                    | :partial            => false
  _                                    | :unknown            => true
}
