// Decides when to move the landmark and when to record a lap. That affects only the speed. A
// program whose laps can't be skipped is watched less and less, so that it runs nearly as fast as
// ever.

// A lap of the fire engine's programs has up to a dozen points at which nobody is running.
const first_patience = 16

// Recording a lap, and starting and ending a coast, take about as long as running this many laps.
const recording_cost = 8
const coast_cost = 3

// These are in laps too. Old savings can only make up for a few coasts that were too short.
const most_saved = 32
const longest_rest = 4096

pub type Pacer {
  // Nothing is watched until this time.
  pub readonly rests_until: Int = 0,

  lap_started: Int = 0,
  lap_length: Int = 0,
  misses: Int = 0,
  patience: Int = first_patience,

  // What coasting has saved since the last recording, if that's yet to be judged.
  laps_saved: Int? = none,
  rest_laps: Int = 1,
}

pub fn Pacer.new() -> Pacer { Pacer {} }

pub fn Pacer.start_lap(edit self, now: Int) {
  @lap_started = now
  @misses = 0
}

// Notes that the machine isn't at the landmark, and returns whether to give up on it. The wait
// doubles each time, as in Brent's algorithm, so a loop of any length is found in the end.
pub fn Pacer.miss(edit self) -> Bool {
  @misses += 1
  if @misses <= @patience { return false }
  @patience *= 2
  true
}

// A lap has been recorded, so it's known how long the landmark is worth waiting for.
pub fn Pacer.recorded(edit self) { @patience = max(first_patience, 2 * @misses) }

pub fn Pacer.skipped(edit self, laps: Int, length: Int, now: Int) {
  @lap_length = length
  @start_lap(now)
  saved = (@laps_saved else 0) + min(laps, most_saved) - coast_cost
  if saved < 0 { @rest(now) } else { @laps_saved = min(saved, most_saved) }
}

// The machine is at the landmark, and has no lap that it can skip.
pub fn Pacer.should_record(edit self, now: Int, deadline: Int) -> Bool {
  if now > @lap_started { @lap_length = now - @lap_started }
  @start_lap(now)
  if @laps_saved.take() is some(laps) {
    if laps < recording_cost {
      @rest(now)
      return false
    }

    @rest_laps = 1
  }

  if deadline - now < @lap_length { return false }
  @laps_saved = 0
  true
}

fn Pacer.rest(edit self, now: Int) {
  // A rest that would outlast the clock just never ends.
  @rests_until = Int.of(i128(@lap_length) * @rest_laps + now) else Int.max_value()
  @rest_laps = min(2 * @rest_laps, longest_rest)
  @laps_saved = none
}
