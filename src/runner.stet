// Runs a kernel to exactly where `Kernel.run_until` would, but watches for a loop, records one lap
// of it, and then coasts.
//
// While it coasts, it makes laps by the recording's arithmetic alone, and the kernel stays behind.
// The devices' registers can be read and set all the same, even in the middle of a lap. The kernel
// catches up when the loop ends, or when someone needs to look at it.
import ./bounded { Bounded, Full }
import ./grants { Word }
import ./kernel { Event, Kernel, Landmark, Lap }
import ./ledger { end_of_time }
import ./memory { DeviceAddress, word_count }
import ./pacer { Pacer }
import ./recorder { Recorder }

data Change { address: DeviceAddress = word_count - 1, before: Word = 0, after: Word = 0 }

data Coast {
  // The laps that the kernel is behind by, and when the one after them starts.
  laps: Int = 0,
  lap_starts: Int,

  // How far into that lap the machine has been run.
  elapsed: Int = 0,

  // The time of the first alarm that isn't part of the loop.
  alarm: Int,
}

pub type Runner {
  kernel: Kernel,
  pub readonly laps_skipped: Int = 0,
  skips_laps: Bool,
  pacer: Pacer = Pacer.new(),
  landmark: Landmark? = none,

  // The recorder is large, so it's kept in place. It has the lap's recording, if there's a lap.
  recorder: Recorder = Recorder.new(0),
  lap: Lap? = none,
  coast: Coast? = none,

  // The sensors that have been set in the middle of the current lap. The kernel's memory has the
  // new words, which the first part of the lap mustn't see if the kernel has to run it.
  changes: Bounded<Change, 8> = Bounded(Change {}),
}
  claim if @lap is some(lap) { lap.bill.charges_only(@kernel.images.size) }

// Tests turn skipping off, to see that it changes nothing but the speed.
pub fn Runner.new(take kernel: Kernel, skips_laps: Bool = true) -> Runner {
  Runner { kernel, skips_laps }
}

pub fn Runner.kernel(self) -> read Kernel {
  require @coast is none  // Call `catch_up` first.

  @kernel
}

pub inline fn Runner.device_register(self, address: DeviceAddress) -> Word {
  if @coast is some(coast) and not @recorder.recording.is_sensor(address) {
    if @recorder.recording.stored_before(address, coast.elapsed) is some(word) { return word }
    if coast.laps > 0 { return @recorder.recording.stored_by_last_lap(address) }
  }

  @kernel.memory.words[address]
}

pub inline fn Runner.set_device_register(edit self, address: DeviceAddress, word: Word) {
  before = @kernel.memory.words[address]
  if @coast is some(coast) {
    if not @recorder.recording.is_sensor(address) {
      @catch_up()
    } else if coast.elapsed > 0 and word != before {
      @changes.push(Change { address, before, after: word }) catch Full {} { @catch_up() }
    }
  }

  @kernel.set_device_register(address, word)
}

// Stops coasting, and brings the kernel to where the machine has got.
pub fn Runner.catch_up(edit self) {
  coast = @coast.take() else return
  if coast.laps > 0 and @lap is some(lap) {
    @kernel.skip(lap, @recorder.recording, coast.laps)
    @laps_skipped += coast.laps
    @pacer.skipped(coast.laps, lap.bill.length, @now())
  }

  for change in reverse @changes.items() {
    @kernel.set_device_register(change.address, change.before)
  }

  if @kernel.run_until(coast.lap_starts + coast.elapsed) is not none {
    panic("a lap has no events")
  }

  for change in @changes.items() { @kernel.set_device_register(change.address, change.after) }
  @changes.clear()
}

pub fn Runner.run_until(edit self, deadline: Int) -> Event? {
  claim never allocates
  claim never frees

  until = min(deadline, end_of_time)
  if @coast_until(until) { return none }
  while @now() < until {
    if @should_watch() {
      if @watch(until) is some(event) { return event }
      if @coast is not none { break }
    }

    if @kernel.run_a_while(until) is some(event) {
      if event is :rebooted { @forget_loop() }
      return event
    }
  }

  none
}

// Otherwise the pacer would take the time that the machine was down for a lap, and rest that long.
fn Runner.forget_loop(edit self) {
  @pacer = Pacer.new()
  @landmark = none
  @lap = none
}

fn Runner.now(self) -> Int { @kernel.ledger.clock }

// There's no point in looking as the machine goes idle, since it can be looked at when it wakes.
inline fn Runner.should_watch(self) -> Bool {
  @skips_laps
    and @now() >= @pacer.rests_until
    and @kernel.is_between_processes()
    and not @kernel.is_idle()
}

// Returns whether it's still coasting at the deadline. If not, the kernel has caught up.
fn Runner.coast_until(edit self, deadline: Int) -> Bool {
  edit coast = @coast else return false
  if deadline <= coast.lap_starts + coast.elapsed { return true }

  lap = @lap else panic("it only coasts on a lap")
  edit recording = @recorder.playback()
  (length, until) = (lap.bill.length, min(deadline, coast.alarm))
  if @changes.size > 0 {
    // This lap reads some sensors before they changed, and some after.
    recording.read_sensors(@kernel.memory.words, from_time: coast.elapsed)
    if until - coast.lap_starts < length or not recording.flow.make_pass() {
      @catch_up()
      return false
    }

    coast.go_round(1, length)
    @changes.clear()
  }

  recording.read_sensors(@kernel.memory.words, from_time: 0)
  progress = recording.flow.repeat((until - coast.lap_starts) / length)
  coast.go_round(progress.passes, length)

  rest = deadline - coast.lap_starts
  if rest == 0 or (rest < length and progress.is_next_allowed and until == deadline) {
    coast.elapsed = rest
    return true
  }

  @catch_up()
  false
}

inline fn Coast.go_round(edit self, laps: Int, length: Int) {
  if laps == 0 { return }
  @laps += laps
  @lap_starts += laps * length
  @elapsed = 0
}

// Looks for the landmark, and coasts or records a lap from there. Recording runs the machine, so it
// may end in an event.
inline fn Runner.watch(edit self, deadline: Int) -> Event? {
  proved require @kernel.is_between_processes() and deadline <= end_of_time

  moving_alarms = @visit() else {
    // A loop is best entered as it wakes, since that's where deadlines tend to fall.
    is_better = @kernel.is_waking() and not (@landmark is some(landmark) and landmark.is_waking)
    if @pacer.miss() or is_better { @set_landmark() }
    return none
  }

  if @start_coasting(moving_alarms, deadline) { return none }
  if not @pacer.should_record(@now(), deadline) { return none }

  event = @record_lap(deadline)
  if @lap is some(lap) { _ = @start_coasting(lap.moving_alarms, deadline) }
  event
}

inline fn Runner.visit(self) -> Size? {
  proved require @kernel.is_between_processes()

  @kernel.visit(try @landmark)
}

fn Runner.set_landmark(edit self) {
  proved require @kernel.is_between_processes()

  @lap = none
  @landmark = @kernel.landmark()
  @pacer.start_lap(@now())
}

// Runs the machine a step at a time until it's back at the landmark. It keeps no lap if it meets an
// event or the deadline first, or loses its way, or the lap is too intricate.
fn Runner.record_lap(edit self, deadline: Int) -> Event? {
  require @kernel.is_between_processes()
  proved require deadline <= end_of_time

  @set_landmark()
  (before, round_trips_before) = (copy @kernel.ledger, @kernel.round_trips)
  @recorder = Recorder.new(@kernel.uptime())
  while @now() < deadline {
    event = @kernel.record_step(edit @recorder, deadline) catch Full {} { return none }
    if event is not none { return event }
    if not @kernel.is_between_processes() { continue }

    if @visit() is some(moving_alarms) {
      @recorder.finish(@kernel.uptime()) catch Full {} { return none }
      @lap = Lap {
        bill: @kernel.ledger.bill_since(before),
        round_trips: @kernel.round_trips - round_trips_before,
        moving_alarms,
      }

      @pacer.recorded()
      return none
    }

    if @pacer.miss() { return none }
  }

  none
}

// Coasts from the landmark as far as it can. Returns false if there's no lap, or the machine is
// going another way.
fn Runner.start_coasting(edit self, moving_alarms: Size, deadline: Int) -> Bool {
  (now, alarm) = (@now(), @kernel.alarm_after(moving_alarms))
  lap = @lap else return false
  if moving_alarms != lap.moving_alarms { return false }
  if alarm - now < lap.bill.length or deadline <= now { return true }

  @kernel.load_inputs(edit @recorder.playback())
  @coast = Coast { lap_starts: now, alarm }
  @coast_until(deadline) or @now() > now
}
