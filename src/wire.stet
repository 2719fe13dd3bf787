// The lines that go between the controller and a machine. PROTOCOL.md describes them.
import ./orders { Order, Outcome, Reminder, Report }

// A ticket is the run's tag and an order's number, as in "5f3a9c01-17". The tag keeps a machine
// from taking this run's order for one that it remembers from an earlier run.
pub data Run { tag: Text }

pub type Heard = report(Report) | jam | from_another_run

fn Run.ticket(self, number: Int) -> Text { "{@tag}-{number}" }

pub fn Run.order_line(self, order: Order) -> Text {
  ticket = @ticket(order.number)
  match order.task {
    :check => "check {ticket}"
    :load(garment) => "load {ticket} {garment}"
    :print(garment) => "print {ticket} {garment}"
    :flash(garment, time) => "flash {ticket} {garment} {time.ms()}"
    :cool(garment, time) => "cool {ticket} {garment} {time.ms()}"
    :unload(garment) => "unload {ticket} {garment}"
    :reject(garment) => "reject {ticket} {garment}"
    :turn => "turn {ticket}"
  }
}

// Returns none for a redial, which isn't a line.
pub fn Run.reminder_line(self, reminder: Reminder) -> Text? {
  match reminder {
    :ask(number) => "ask {@ticket(number)}"
    :halt(number) => "halt {@ticket(number)}"
    :check(number) => "check {@ticket(number)}"
    :redial => none
  }
}

// Returns none if the line isn't one that a machine may send. A flash station has to say how long
// its heat was on, and no other machine may.
pub fn Run.parse(self, line: [u8], is_flash: Bool) -> Heard? {
  words = (try line.utf8()).words().list()
  if words is ["jam"] { return :jam }

  outcome = try Outcome.from_name(try words.first())
  (tag, some(digits)) = (try words.get(1)).cut('-') else return none
  number = try parse_count(digits)

  has_heat = is_flash and outcome is :done | :partial
  if words.size != if has_heat { 3 } else { 2 } { return none }
  heat = if has_heat { Duration.from_ms(try parse_count(words[2])) } else { 0s }

  if tag == @tag { :report(Report { number, outcome, heat }) } else { :from_another_run }
}

fn parse_count(digits: Str) -> Size? { Size.of(try digits.parse_digits(10)) }
