// How the tasks talk. Only the controller's task has the press. The others put what they hear in
// its inboxes, and it leaves work for them in queues that never make it wait.
import queue
import tasks
import ./orders { Order, Reminder, Report }

// What a link has to tell about its machine.
pub type Bulletin =
  | report(place: Size, Report)
  | jam(place: Size)
  | connected(place: Size)
  | disconnected(place: Size, reason: Text)

// What comes from the operator. A signal or lost output is a `stop` too.
pub type Command = typed(Text) | console_closed | stop

// The machines have an inbox of their own, so that a jam never waits behind a burst of commands.
pub shared port News = queue.Queue<Bulletin> { handle }
pub shared port Commands = queue.Queue<Command> { handle }

pub fn news(take request: queue.Request<Bulletin>) -> queue.Response<Bulletin> {
  News.handle(request)
}

pub fn commands(take request: queue.Request<Command>) -> queue.Response<Command> {
  Commands.handle(request)
}

// Waits for room. The bulletin is dropped if the task is canceled, which only happens when the run
// or a connection is over. A machine is asked again on its next connection.
pub fn tell(take bulletin: Bulletin) { _ = queue.put(news, bulletin) }

// Waits for room. The command is dropped if the run is over.
pub fn submit(take command: Command) { _ = queue.put(commands, command) }

pub type Message = order(Order) | reminder(Reminder)

pub shared port Outboxes = Trays { post, next, discard }

// Each machine has a tray of the messages that are still to be sent to it.
pub type Trays { trays: List<Deque<Message>> }

const posted = tasks.Notify.new()

pub fn Trays.new(count: Size) -> Trays { Trays { trays: List.filled(count, Deque()) } }

pub fn Trays.post(edit self, place: Size, take message: Message) {
  @trays[place].push_back(message)
  posted.wake_all()
}

pub fn Trays.next(edit self, place: Size) -> Message? { @trays[place].pop_front() }

pub fn Trays.discard(edit self, place: Size) {
  claim @trays[place].is_empty()

  @trays[place].clear()
}

// Returns none if the task is canceled.
pub fn wait_for_message(place: Size) -> Message? {
  var message: Message? = none
  _ = posted.wait_until(() => {
    message = Outboxes.next(place)
    message is not none
  })

  message
}
