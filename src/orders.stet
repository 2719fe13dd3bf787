// What the controller and a machine say to each other. A machine is a station or the drive.
import ./layout { Name }

pub type Task =
  | check  // Do nothing but confirm that you're clear.
  | load(Name)
  | print(Name)
  | flash(Name, Duration)
  | cool(Name, Duration)
  | unload(Name)
  | reject(Name)
  | turn  // Go on to the next stop.

// How an order ended. With any of these, the machine has finished with it for good.
pub type Outcome =
  | done
  | partial    // It stopped partway.
  | untouched  // It never began.
  | unknown    // It has restarted, and doesn't remember.

// `heat` is how long a flash station's heat was really on for that order.
pub data Report { number: Int, outcome: Outcome, heat: Duration = 0s } where heat >= 0s
