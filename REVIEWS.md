# Reviews

## 2027-01-07, after `cancel` was added
I ran the built program on real sockets, with the demo press, and found one bug.

**Tried, and found right:**
- 500 random shifts against a separate model of the arms, with jams, restarts, lost and late
  reports, laps, and `add`, `cancel` and `stop` at any time. No color was printed twice, each garment
  went to the right bin in the queue's order of loading, and each ended in just one way.
- A heat report that's cut off in mid-number, and huge heats, limits, timeouts and retries.
- Press files that are cut short, have misspelled or repeated keys, or give one machine two
  addresses. Queues with CRLF, with a byte order mark, or from a pipe.
- Closed input, closed or full output, bytes that aren't UTF-8, and floods of lines after `stop`.

### Bug: canceling from a very long queue delays a heater's halt, and ruins another shirt
It takes a queue of tens of thousands, and a heater that runs on just then.
- **Input.** The queue is `tee-1 logo`, and then `t1 plain` to `t100000 plain`. The flash station
  heats tee-1 until it's halted, and reports `partial` with the real time. 680 ms after the flash
  order, send the 2,000 lines `cancel t98001` to `cancel t100000` at once.
- **Right answer.** The halt goes out at 700 ms, halfway to the limit, and tee-1 is finished. That's
  what happens without the cancels. By rule 14 in NOTES.md, a cancel changes no other garment's work.
- **What it did.** In 5 runs of 5, the halt came at 1,327 to 1,782 ms, and the run printed
  `rejected tee-1: overheated at flash`. With 20,000 queued and `heat_limit_ms` 500, it was rejected
  in 2 runs of 5. With 10,000, the halt was up to 32 ms late, and the shirt was good.
- **Also slow.** To cancel a whole queue from the back takes 0.3 s for 10,000 garments, 7 s for
  50,000 and 32 s for 100,000. From the front, 100,000 take 0.3 s.

### For the owner to decide
The first three could cost a shirt.
1. **`cancel` is refused from the load order on, though the ticket allows it until the `done` line.**
   This is the open question in NOTES.md. It also happens when the loader never took the order. With
   `timeout_ms` 10,000, the loader answered `load tee-1` with `jam`, and was freed. `cancel tee-1`
   got `refused: the loader hasn't reported on tee-1 yet` during the jam, right behind `clear`, and
   50 ms later. The shirt was loaded and printed. It worked only when the operator freed the loader
   and waited for the next timeout before `clear`, and nothing tells them to do that.
2. **Heat in a halted turn can let a burnt shirt out as good.** The flash station jammed with its heat
   on as tee-1 began to leave it, and the drive reported `partial`. After `found drive done` and
   `clear`, its check reported 1,500 ms. tee-2, which had just arrived, was rejected, and tee-1 was
   finished with no warning. README.md allows this. Should the operator be asked to look at both?
3. **A ruined shirt can be listed as `unstarted`, like a good one.** With tee-1's load in doubt,
   `spoil tee-1`, `found loader untouched` and `stop` printed `unstarted tee-1 plain`. If that list
   is the next run's queue, the shirt is taken to be good.
4. **One message is meant for a programmer.** A machine that dies in mid-line is handled properly,
   but the operator reads `… (if that's expected, pass allow_unfinished_line: true)`.
