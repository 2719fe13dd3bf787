# Carousel press scheduler
A controller for a rotating garment press. It takes a queue of garments, sets all the stations
working at once, and turns the carousel when every one has reported that it's clear. After a jam it
rejects only the garments that were spoiled, and the rest resume where they were.

## Try it
    stet build
    python3 demo/machinery.py demo/press.json white:tee-2 &
    tmp/main demo/press.json demo/queue.txt

That plays a press whose white station jams halfway through tee-2. When you read `spoiled tee-2`,
type `clear`. The other three shirts are finished, and tee-2 is rejected. Ctrl-D then ends the run.

## Running a press
The arguments are `PRESS [QUEUE]`. Start with the arms empty and the carousel at a stop.

PRESS is a JSON file like demo/press.json. Its `stations` are in the order that a garment passes
them: one that loads, any that print, flash or cool, and one that unloads. A print station is named
for its color. Each station, and the `drive`, has a TCP address, and speaks [PROTOCOL.md](PROTOCOL.md).
A job lists the stations that work on its garments, with `flash_ms`, `heat_limit_ms` and `cool_ms`
if it needs them. `timeout_ms` (10,000) is how late a report may be, and `retries` (2) is how often
a machine is asked or tried again before the press jams.

QUEUE has a garment's id and its job on each line. What happens is printed a line at a time, and the
operator types these on standard input:

| Command | What it does |
|-|-|
| `add GARMENT JOB` | Adds a garment to the queue |
| `status` | Shows each machine, and the garment in front of it |
| `spoil GARMENT` | During a jam, marks a garment that you can see is ruined |
| `found MACHINE done`, `found MACHINE untouched` | Says what became of work that's in doubt. If it's half done, finish it by hand or `spoil` the garment, and say `done`. For the drive, `done` means that it reached the next stop |
| `clear` | Resumes after a jam, once you've freed the machines |
| `stop` | Stops loading, finishes what's aboard, lists the rest as `unstarted` and exits. So do SIGINT, SIGTERM and SIGHUP |

When standard input ends, it finishes the whole queue and exits. Nobody can clear a jam then, so a
jam ends the run, and the garments aboard are listed as `stranded`.

It exits with 0 when the carousel is empty, 1 after such a jam, 2 for a mistake in its arguments or
files, and 3 if its output was lost. It's a scheduler, and doesn't replace the press's own guards.

## What's proved
These are about the decisions in src/press.stet and the modules below it.
- A turn is ordered only when every station is clear and has no work left. Only its own `done`
  report makes a station clear, and after a turn or a cleared jam that has to be for a new order.
- A report on any order but the one that's awaited changes nothing.
- A station is ordered to print a garment again only if the last order is known to have left it
  untouched. A turn moves each garment on by exactly one station.
- A report spoils a garment exactly if it tells of half a print, or of heat beyond the job's limit.
  Timeouts, jams and lost connections do nothing to a garment. A garment is ordered to the rejects
  only if it's spoiled, and to the good ones only if it isn't.
- A machine that says it's jammed jams the press until the operator clears it, and no order is given
  meanwhile. No load is ordered after a stop.
- With a garment aboard, the press always has an order to give, a deadline for a report, or a jam.

## What's only tested
Reading files, commands and reports, the connections, acting on a missed deadline, halting a heater or a turn, signals, and that
every garment comes out in the end with all its work done. The tests play the machinery, with jams,
restarts, delays and lost lines, and fail at any order that would harm a shirt. test/press.py uses
real sockets, pipes and signals. All of it assumes that the machines keep to PROTOCOL.md, and that
the operator's findings are true.
