# Reviews

## 2027-01-07, after `cancel` was added
I ran the built program on real sockets, with the demo press, and found one bug.

**Tried, and found right:**
- 500 random shifts against a separate model of the arms, with jams, restarts, lost and late
  reports, laps, and `add`, `cancel` and `stop` at any time. No color was printed twice, each garment
  went to the right bin in the queue's order of loading, and each ended in just one way.
- A heat report that's cut off in mid-number, and huge heats, limits, timeouts and retries.
- Press files that are cut short, have misspelled or repeated keys, or give one machine two
  addresses. Queues with CRLF, with a byte order mark, or from a pipe.
- Closed input, closed or full output, bytes that aren't UTF-8, and floods of lines after `stop`.

### Bug: canceling from a very long queue delays a heater's halt, and ruins another shirt
It takes a queue of tens of thousands, and a heater that runs on just then.
- **Input.** The queue is `tee-1 logo`, and then `t1 plain` to `t100000 plain`. The flash station
  heats tee-1 until it's halted, and reports `partial` with the real time. 680 ms after the flash
  order, send the 2,000 lines `cancel t98001` to `cancel t100000` at once.
- **Right answer.** The halt goes out at 700 ms, halfway to the limit, and tee-1 is finished. That's
  what happens without the cancels. By rule 14 in NOTES.md, a cancel changes no other garment's work.
- **What it did.** In 5 runs of 5, the halt came at 1,327 to 1,782 ms, and the run printed
  `rejected tee-1: overheated at flash`. With 20,000 queued and `heat_limit_ms` 500, it was rejected
  in 2 runs of 5. With 10,000, the halt was up to 32 ms late, and the shirt was good.
- **Also slow.** To cancel a whole queue from the back takes 0.3 s for 10,000 garments, 7 s for
  50,000 and 32 s for 100,000. From the front, 100,000 take 0.3 s.

### For the owner to decide
The first three could cost a shirt.
1. **`cancel` is refused from the load order on, though the ticket allows it until the `done` line.**
   This is the open question in NOTES.md. It also happens when the loader never took the order. With
   `timeout_ms` 10,000, the loader answered `load tee-1` with `jam`, and was freed. `cancel tee-1`
   got `refused: the loader hasn't reported on tee-1 yet` during the jam, right behind `clear`, and
   50 ms later. The shirt was loaded and printed. It worked only when the operator freed the loader
   and waited for the next timeout before `clear`, and nothing tells them to do that.
2. **Heat in a halted turn can let a burnt shirt out as good.** The flash station jammed with its heat
   on as tee-1 began to leave it, and the drive reported `partial`. After `found drive done` and
   `clear`, its check reported 1,500 ms. tee-2, which had just arrived, was rejected, and tee-1 was
   finished with no warning. README.md allows this. Should the operator be asked to look at both?
3. **A ruined shirt can be listed as `unstarted`, like a good one.** With tee-1's load in doubt,
   `spoil tee-1`, `found loader untouched` and `stop` printed `unstarted tee-1 plain`. If that list
   is the next run's queue, the shirt is taken to be good.
4. **One message is meant for a programmer.** A machine that dies in mid-line is handled properly,
   but the operator reads `… (if that's expected, pass allow_unfinished_line: true)`.

## 2027-01-07, a second review, of what the first left out
I ran the same program on real sockets, and found one more bug. I didn't retry the findings above.

**Tried, and found right:**
- 300 random shifts on other presses, against a model of the arms: 2 to 18 stations, several
  flashes, up to four laps, `retries` from 0, `spoil_limit` from 1, and timeouts down to 60 ms.
- A terminal that's paused with Ctrl-S, unread or hung up, an unread socket as output, and one log
  file for both streams. Floods of a million `add` or `status` lines didn't delay a heater's halt.
- Machines that are named by host, whose name doesn't resolve, or that never accept a connection.
- Memory and descriptors over 20,000 garments and 700 reconnections, links on the way to the locks'
  folder, and mistakes inside `laps`.

### Bug: after a linked press file is edited, a second run starts, and a color is printed again
- **Input.** press.json is a symbolic link to real.json, which holds the demo press. Start
  `tmp/main press.json demo/queue.txt`. At `done tee-1 at white`, run
  `sed -i 's/2000/3000/' press.json`, which saves a plain file in the link's place. Then give the
  same command again, as the same user.
- **Right answer.** The second run exits with 2 and says "already running", as it does after the same
  edit when press.json isn't a link. NOTES.md refuses a second run "by any path or symbolic link to
  the press file", and the ticket that asked for the lock (commit 2d09b23) says that this holds "even
  if the file has been saved anew meanwhile".
- **What it did.** In 5 runs of 5, the second run started with no warning, and both gave orders. The
  loader was ordered to load tee-1 three times, and white to print tee-2 three times, against rule 3.
  Both runs then jammed, and listed different shirts as `stranded`.
- **Also let in.** A second run starts if the link has been pointed at a new version by `ln -sfn`. With
  no link at all, it starts if the press file's folder has been renamed and it's given the new path.

### For the owner to decide
1. **A sound heater that's slow to start can never finish a shirt.** The flash station took 400 ms to
   swing in before it heated, and so would have reported well within `timeout_ms`, 2,000. It was
   halted at 700 ms, with 300 of a `logo`'s 400 ms given. Each order for the last 100 ms was halted
   just as the heat came on, and the press said `jam at flash: it keeps failing`. After ten `clear`s
   and 33 flash orders the shirt was no further on, in 5 runs of 5. `found flash done` is refused,
   which leaves `spoil` for a good shirt. A delay of 250 ms works, and 310 doesn't. This follows
   from the halfway rule in NOTES.md, but neither README.md nor PROTOCOL.md says how soon a heater
   has to start. Should they, or should a flash that's resumed get longer?
2. **A shirt that the operator sees is ruined can go to the good ones.** The unloader answered
   `unload tee-1` with `jam`, and never took the order. `spoil tee-1` was refused before and after it
   was freed, with `the unloader hasn't reported on tee-1 yet`, and right behind `clear` with
   `the press isn't jammed`. The run printed `finished tee-1`. NOTES.md allows the refusal. `spoil`
   does work if the operator frees the unloader and waits out a timeout before `clear`, and nothing
   tells them so. It's the twin of the first review's point 1.
3. **Ctrl-Z suspends the controller with a heater on.** With a heater that ran on, a suspension of 3 s
   put off the halt until 3,107 ms, and the shirt was rejected. A run that's started with `&` and
   keeps the terminal as its input works until someone types there, and is then suspended in the
   same way. README.md warns of neither.
4. **A second Ctrl-C can lose the record of a run.** With 5,000 queued and the output's reader paused,
   one Ctrl-C finished the 8 shirts aboard, and the program waited to write. A second one killed it.
   The reader then got no `finished` or `unstarted` line, and nothing is saved elsewhere.
