// Runs a kernel to exactly where `Kernel.run_until` would, but watches for a loop, records one lap
// of it, and skips the laps that follow.
import hint
import ./bounded { Full }
import ./grants { Word }
import ./kernel { Event, Kernel, Landmark, Lap }
import ./memory { DeviceAddress }
import ./pacer { Pacer }
import ./recorder { Recorder }

pub type Runner {
  pub readonly kernel: Kernel,
  pub readonly laps_skipped: Int = 0,
  skips_laps: Bool,
  pacer: Pacer = Pacer.new(),
  landmark: Landmark? = none,
  lap: Lap? = none,
}

// Tests turn skipping off, to see that it changes nothing but the speed.
pub fn Runner.new(take kernel: Kernel, skips_laps: Bool = true) -> Runner {
  Runner { kernel, skips_laps }
}

pub fn Runner.set_device_register(edit self, address: DeviceAddress, word: Word) {
  @kernel.set_device_register(address, word)
}

pub fn Runner.run_until(edit self, deadline: Int) -> Event? {
  claim never allocates
  claim never frees

  while @now() < deadline {
    is_watching = @skips_laps and @kernel.is_between_processes() and @now() >= @pacer.rests_until
    if is_watching and @watch(deadline) is some(event) { return event }
    if @kernel.run_a_while(deadline) is some(event) { return event }
  }

  none
}

fn Runner.now(self) -> Int { @kernel.ledger.clock }

// Looks for the landmark, and skips or records laps from there. Recording runs the machine, so it
// may end in an event.
inline fn Runner.watch(edit self, deadline: Int) -> Event? {
  moving_alarms = @visit() else {
    // A loop is best entered as it wakes, since that's where deadlines tend to fall.
    is_better = @kernel.is_waking() and not (@landmark is some(landmark) and landmark.is_waking)
    if @pacer.miss() or is_better { @set_landmark() }
    return none
  }

  if @skip_laps(moving_alarms, deadline) { return none }
  if not @pacer.should_record(@now(), deadline) { return none }

  event = @record_lap(deadline)
  if @lap is some(lap) { _ = @skip_laps(lap.moving_alarms, deadline) }
  event
}

inline fn Runner.visit(self) -> Size? { @kernel.visit(try @landmark) }

fn Runner.set_landmark(edit self) {
  @lap = none
  @landmark = @kernel.landmark()
  @pacer.start_lap(@now())
}

// Runs the machine a step at a time until it's back at the landmark. It keeps no lap if it meets an
// event or the deadline first, or loses its way, or the lap is too intricate.
fn Runner.record_lap(edit self, deadline: Int) -> Event? {
  hint.no_inline()
  @set_landmark()
  (before, round_trips_before) = (copy @kernel.ledger, @kernel.round_trips)
  var recorder = Recorder.new(@now())
  while @now() < deadline {
    event = @kernel.record_step(edit recorder, deadline) catch Full {} { return none }
    if event is not none { return event }
    if not @kernel.is_between_processes() { continue }

    if @visit() is some(moving_alarms) {
      @lap = Lap {
        recording: recorder.finish(@now()) catch Full {} { return none },
        bill: @kernel.ledger.bill_since(before),
        round_trips: @kernel.round_trips - round_trips_before,
        moving_alarms,
      }

      return none
    }

    if @pacer.miss() { return none }
  }

  none
}

// Skips as many laps as keep to the guards, and end by the deadline and by any alarm that isn't
// part of the loop. Returns false if there's no lap, or the machine is going another way.
fn Runner.skip_laps(edit self, moving_alarms: Size, deadline: Int) -> Bool {
  edit lap = @lap else return false
  if moving_alarms != lap.moving_alarms { return false }

  room = min(deadline, @kernel.alarm_after(moving_alarms)) - @kernel.ledger.clock
  if room < lap.bill.length { return true }

  @kernel.load_inputs(edit lap.recording)
  laps = lap.recording.flow.repeat(min(room / lap.bill.length, Size.largest()))
  if laps == 0 { return false }

  @kernel.skip(lap, laps)
  @laps_skipped += laps
  @pacer.skipped(laps, @now())
  true
}
