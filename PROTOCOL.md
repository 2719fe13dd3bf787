# Talking to the machines
Each machine, which is a station or the drive, listens on a TCP address of its own. The controller
connects to it, and connects again whenever that's lost. Both sides send lines of words, of up to
1,024 bytes from a machine. A line that the controller can't read makes it reconnect.

## Orders
A machine has one order at a time. TICKET is a word that names the order, and a retry has a new one.

| Order | What to do |
|-|-|
| `check TICKET` | Nothing. Just report `done`. It may be repeated, and then gets the same answer |
| `load TICKET GARMENT` | Put the garment on the arm |
| `print TICKET GARMENT` | Print your color |
| `flash TICKET GARMENT MS` | Heat it for that many milliseconds |
| `cool TICKET GARMENT MS` | Cool it for that long |
| `unload TICKET GARMENT` | Take it off, and put it with the good ones |
| `reject TICKET GARMENT` | Take it off, and put it with the rejects |
| `turn TICKET` | Turn to the next stop, even from between two stops |

If the report is overdue, the connection is new or a jam has been cleared, one of these may follow.

| Reminder | What to do |
|-|-|
| `ask TICKET` | Repeat your report. If you're still working, say nothing yet |
| `halt TICKET` | The same, but stop any work first. Only a flash or a turn is halted |

## Reports
Send a report only when you're **clear**: stopped, out of the arms' way, and with any heat off.

| Report | What it says |
|-|-|
| `done TICKET` | The work is complete |
| `partial TICKET` | It began, and has stopped short |
| `untouched TICKET` | It never began, and never will |
| `unknown TICKET` | You've restarted, and can't tell |
| `jam` | You aren't clear, and need a person. Send it at any time |

A flash station adds to `done` and `partial` the milliseconds that its heat was really on for that
order, including any time that it was stuck: `partial TICKET 9250`. Its answer to a check gives
all the heat that no earlier report gave, as when it jammed with its heat on after a `done`. That's
usually `done TICKET 0`. A repeated check gets the same answer, which counts once, so any heat since
then waits for the next check.

## What a machine has to keep to
- **Remember your latest order and its report.** If you're asked about another ticket, that order
  never reached you, so answer `untouched`. If you've had no order since you started, answer
  `unknown`.
- **Serve only your newest connection.** Close the old one without reading any more of it, so that
  an order can't arrive after you've said `untouched`. Work goes on when a connection is lost.
- **While you're jammed, answer every line with `jam`,** and take no order. When you've been freed,
  report on the order that was interrupted.
- **A flash station has to start its heat soon after each order:** within half of the time from the
  lap's `flash_ms` to the job's `heat_limit_ms`, or within `timeout_ms` if that's less. That includes
  the time that the lines take to travel. It's halted that long after MS is up, even if it's only
  late, and a retry gets no longer.
