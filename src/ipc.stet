// Synchronous messages: endpoints, reply objects, and who is waiting for whom.
//
// Nothing is buffered. A message stays in its sender's registers until it's copied to the
// receiver's. A caller has one call open at most, so its reply object is just its own state here,
// and the word that names the object is made of the caller's id and the number of the call.
import ./grants { Endpoint, Word, endpoint_count }
import ./instructions { Status, message_size, no_reply, reply_object, status }
import ./process { Priority, ProcessId, max_processes }
import ./processor { Context }
import ./queue { Queue, by_urgency }

pub type Contexts = [Context; max_processes]

// This leaves room in a word for the caller's id.
pub type CallNumber = Int where 0 <= it <= Int.max_value() / max_processes

pub type State =
  | active                       // It's running, ready or asleep.
  | sending(server: ProcessId)   // It's queued, and will be active once it has been received.
  | calling(server: ProcessId)   // It's queued, and will then be awaiting.
  | awaiting(server: ProcessId)  // The server holds its reply object.
  | receiving(Endpoint)
  | dead

pub type Exchange {
  pub readonly priorities: [Priority; max_processes],
  pub readonly servers: [ProcessId?; endpoint_count],
  senders: [Queue; endpoint_count] = [Queue.new(); endpoint_count],
  pub readonly states: [State; max_processes] = [State.dead; max_processes],

  // A restart doesn't reset this, so no reply object's name is used again. A panic does, since it
  // leaves no word in which an old name could be kept.
  pub readonly calls_made: [CallNumber; max_processes] = [0; max_processes],

  // The endpoint of each process's latest message.
  pub readonly sent_to: ProofOnly<[Endpoint; max_processes]> =
    proof_only([Endpoint(0); max_processes]),
}
  // An endpoint's queue has each sender that's waiting to be received there, once, and nobody else.
  claim every endpoint in 0..endpoint_count {
    every sender in 0..max_processes {
      @senders[endpoint].places(sender)
        == Int(@states[sender] is :sending(_) | :calling(_) and @sent_to[sender] == endpoint)
    }
  }

  // A sender only ever waits for the server of the endpoint that it used.
  claim every sender, state in @states {
    if state is :sending(server) | :calling(server) | :awaiting(server) {
      @servers[@sent_to[sender]] == server
    }
  }

  // A server never waits at an endpoint where a sender is waiting too.
  claim every server, state in @states {
    if state is :receiving(endpoint) {
      @servers[endpoint] == server and @senders[endpoint].size == 0
    }
  }

  // Nobody is ever left waiting on a dead process.
  claim every state in @states {
    every server in 0..max_processes { not (waits_for(state, server) and @states[server] is :dead) }
  }

  // Once a call is over, nothing opens it again.
  claim every method {
    every caller: ProcessId, number: Int {
      if (old self).is_over(caller, number) { @is_over(caller, number) }
    }
  }

  // No message kills a process, or brings one to life.
  claim every method except [start, kill] {
    every process in 0..max_processes {
      (@states[process] is :dead) == ((old @states)[process] is :dead)
    }
  }

pub spec fn waits_for(state: State, server: Int) -> Bool {
  state is :sending(other) | :calling(other) | :awaiting(other) and other == server
}

// Whether the caller's call with this number has been answered, or has failed.
pub spec fn Exchange.is_over(self, caller: ProcessId, number: Int) -> Bool {
  number < @calls_made[caller]
    or (number == @calls_made[caller] and @states[caller] is not :calling(_) | :awaiting(_))
}

// Whether the server has the sender's message, and the reply object if it's a call, and nobody
// else's registers have changed.
spec fn Exchange.has_delivered(
  self,
  sender: ProcessId,
  server: ProcessId,
  before: Contexts,
  after: Contexts,
) -> Bool {
  is_call = @states[sender] == :awaiting(server)
  after[server].registers[..message_size] == before[sender].registers[..message_size]
    and after[server].get(reply_object)
      == (if is_call { @calls_made[sender] * max_processes + sender } else { no_reply })
    and every other in 0..max_processes {
      other == sender or other == server or after[other] == before[other]
    }
}

// Whether everyone's r4 to r13, and its place in its program, are as they were.
spec fn keeps_private_words(before: Contexts, after: Contexts) -> Bool {
  every process in 0..max_processes {
    after[process].next_instruction == before[process].next_instruction
      and every i in message_size..Int(status.number) {
        after[process].registers[i] == before[process].registers[i]
      }
  }
}

// Every process is dead until it's started.
pub fn Exchange.new(
  priorities: [Priority; max_processes],
  servers: [ProcessId?; endpoint_count],
) -> Exchange {
  Exchange { priorities, servers }
}

pub fn Exchange.start(edit self, process: ProcessId) {
  require @states[process] is :dead

  @states[process] = :active
}

pub type Sent = delivered(receiver: ProcessId) | queued | driver_dead

pub inline fn Exchange.send(
  edit self,
  sender: ProcessId,
  endpoint: Endpoint,
  wants_reply: Bool,
  edit contexts: Contexts,
) -> Sent {
  require @states[sender] is :active
  claim result is :driver_dead or @sent_to[sender] == endpoint
  claim keeps_private_words(old contexts, contexts)

  // It makes nobody else wait.
  claim every process in 0..max_processes {
    if process != sender {
      @sent_to[process] == (old @sent_to)[process]
        and (@states[process] is :active or @states[process] == (old @states)[process])
    }
  }

  // The endpoint's server gets the message, or else nobody does.
  claim if result is :delivered(receiver) {
    @servers[endpoint] == receiver
      and (@states[sender] is :awaiting(_)) == wants_reply
      and @has_delivered(sender, receiver, old contexts, contexts)
  } else {
    every other in 0..max_processes { other == sender or contexts[other] == (old contexts)[other] }
  }

  // A message is refused with an error exactly when there's nobody alive to receive it.
  claim (result is :driver_dead)
    == not (@servers[endpoint] is some(owner) and (old @states)[owner] is not :dead)
  claim if result is :driver_dead {
    @states == old @states and contexts[sender].get(status) == Status.driver_dead.code
  }

  server = @live_server(endpoint) else {
    contexts[sender].set(status, Status.driver_dead.code)
    return :driver_dead
  }

  @sent_to = proof_only(@sent_to.with_item_at(sender, endpoint))
  if wants_reply { @calls_made[sender] += 1 }
  if @states[server] == :receiving(endpoint) {
    @states[server] = :active
    @states[sender] = deliver(sender, server, wants_reply, @calls_made[sender], edit contexts)
    return :delivered(server)
  }

  @states[sender] = if wants_reply { :calling(server) } else { :sending(server) }
  @senders[endpoint].add(sender, by_urgency(@priorities[sender]))
  :queued
}

pub type Received = nothing | call | message(sender: ProcessId)

// Takes the most urgent sender's message. If there's none, the server waits.
pub inline fn Exchange.receive(
  edit self,
  server: ProcessId,
  endpoint: Endpoint,
  edit contexts: Contexts,
) -> Received {
  require @states[server] is :active, @servers[endpoint] == server
  claim keeps_private_words(old contexts, contexts)

  // It waits only if nobody is queued at that endpoint.
  claim (result is :nothing) == ((old @senders)[endpoint].size == 0)

  // It gets the message of the sender at the front of that queue.
  claim if (old @senders)[endpoint].first() is some(front) {
    @has_delivered(front.process, server, old contexts, contexts)
  } else {
    contexts == old contexts
  }

  // Nobody else blocks, and only a one-way sender is released.
  claim every process in 0..max_processes {
    Int(@states[process] is :active) - Int((old @states)[process] is :active)
      == Int(result == :message(process)) - Int(result is :nothing and process == server)
  }

  sender = @senders[endpoint].pop() else {
    @states[server] = :receiving(endpoint)
    return :nothing
  }

  is_call = @states[sender] == :calling(server)
  if not is_call and @states[sender] != :sending(server) { panic("a queued sender isn't waiting") }
  @states[sender] = deliver(sender, server, is_call, @calls_made[sender], edit contexts)
  if is_call { :call } else { :message(sender) }
}

// Answers the call that the server's `reply_object` names, and returns the caller. A program can
// put any word there, so this returns none unless that call is open and this server received it.
pub inline fn Exchange.reply(edit self, server: ProcessId, edit contexts: Contexts) -> ProcessId? {
  spec named = (old contexts)[server].get(reply_object)
  claim keeps_private_words(old contexts, contexts)

  // An answer goes to a call that wasn't over and that this server received, and it ends that call.
  claim if result is some(caller) {
    spec number = (old @calls_made)[caller]
    named == number * max_processes + caller
      and (old @states)[caller] == :awaiting(server)
      and not (old self).is_over(caller, number)
      and @is_over(caller, number)
      and contexts[caller].registers[..message_size]
        == (old contexts)[server].registers[..message_size]
  }

  // The first answer always gets through.
  claim every caller: ProcessId {
    if (old @states)[caller] == :awaiting(server)
        and named == (old @calls_made)[caller] * max_processes + caller {
      result == caller
    }
  }

  // Any other reaches nobody.
  claim every other in 0..max_processes {
    @states[other] == if result == other { State.active } else { (old @states)[other] }
  }

  claim every other in 0..max_processes {
    other == server or result == other or contexts[other] == (old contexts)[other]
  }

  name = contexts[server].get(reply_object)
  caller = name.floor_mod(max_processes)
  if @states[caller] != :awaiting(server) or name != @latest_reply_object(caller) {
    contexts[server].set(status, Status.bad_reply.code)
    return none
  }

  @states[caller] = :active
  copy_message(server, caller, edit contexts)
  caller
}

// Ends a process, and fails every call and send that was waiting for it. Returns whom that woke.
pub fn Exchange.kill(
  edit self,
  process: ProcessId,
  edit contexts: Contexts,
) -> [Bool; max_processes] {
  require @states[process] is :active
  claim @states[process] is :dead

  // Everyone who was waiting for it is woken with an error, and nobody else is disturbed.
  claim every other in 0..max_processes {
    if other == process {
      not result[other]
    } else if waits_for((old @states)[other], process) {
      result[other]
        and @states[other] is :active
        and contexts[other].get(status) == Status.driver_dead.code
    } else {
      not result[other]
        and @states[other] == (old @states)[other]
        and contexts[other] == (old contexts)[other]
    }
  }

  var is_woken = [false; max_processes]
  for other in 0..max_processes {
    if @states[other] is :sending(server) | :calling(server) | :awaiting(server)
        and server == process {
      @states[other] = :active
      contexts[other].set(status, Status.driver_dead.code)
      is_woken[other] = true
    }
  }

  for endpoint in 0..endpoint_count {
    if @servers[endpoint] == process { @senders[endpoint] = Queue.new() }
  }

  @states[process] = :dead
  is_woken
}

fn Exchange.live_server(self, endpoint: Endpoint) -> ProcessId? {
  server = try @servers[endpoint]
  if @states[server] is :dead { none } else { server }
}

pub fn Exchange.latest_reply_object(self, caller: ProcessId) -> Word {
  name_of(caller, @calls_made[caller])
}

fn name_of(caller: ProcessId, call_number: CallNumber) -> Word {
  call_number * max_processes + caller
}

// Counts the calls that were made in laps that have been skipped.
pub fn Exchange.skip_calls(edit self, caller: ProcessId, latest_reply_object: Word) {
  require latest_reply_object / max_processes >= @calls_made[caller]

  @calls_made[caller] = latest_reply_object / max_processes
}

// Whether the first few processes are in the same states, and the same places in their queues.
pub inline fn Exchange.is_like(self, other: Exchange, processes: Size) -> Bool {
  var queued = 0
  for process in 0..processes {
    if @states[process] != other.states[process] { return false }
    if @states[process] is :sending(_) | :calling(_) { queued += 1 }
  }

  if queued == 0 { return true }
  for endpoint in 0..endpoint_count {
    if not @senders[endpoint].is_like(other.senders[endpoint]) { return false }
  }

  true
}

// Gives the server the message and any reply object, and returns the sender's new state.
inline fn deliver(
  sender: ProcessId,
  server: ProcessId,
  is_call: Bool,
  call_number: CallNumber,
  edit contexts: Contexts,
) -> State {
  copy_message(sender, server, edit contexts)
  contexts[server].set(reply_object, if is_call { name_of(sender, call_number) } else { no_reply })
  if is_call { :awaiting(server) } else { :active }
}

inline fn copy_message(from: ProcessId, to: ProcessId, edit contexts: Contexts) {
  for i in 0..message_size { contexts[to].registers[i] = contexts[from].registers[i] }
  contexts[from].set(status, Status.ok.code)
  contexts[to].set(status, Status.ok.code)
}
