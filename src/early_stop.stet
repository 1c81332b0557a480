// Ends a run at an exact time, for `--stop-after`.
//
// A run with a stop goes just as it would without one, so its last step may end after the stop.
// That step stands if the fire turns out to be over in time, and otherwise it has to be cut short.
// So an EarlyStop watches the run, and keeps the kernel and the story that it may have to go back
// to.
import ./devices { cycles_per_tick }
import ./kernel { Kernel }
import ./ledger { cycles_per_second }
import ./runner { Runner }
import ./story { Story }

pub const cycles_per_millisecond = cycles_per_second / 1000

pub type Milliseconds = Int where 1 <= it <= 3_600_000

pub type EarlyStop {
  pub readonly time: Int,

  // The machine shortly before the stop. It's boxed so that a run with no stop doesn't pay for its
  // size.
  kernel: Box<Kernel>? = none,

  // The story just before the news of a step that ended after the stop, if there was one.
  story: Story? = none,
}

pub fn EarlyStop.after(milliseconds: Milliseconds) -> EarlyStop {
  EarlyStop { time: milliseconds * cycles_per_millisecond }
}

// Whether there's no time for another whole tick after that moment.
pub fn EarlyStop.is_within_a_tick_of(self, moment: Int) -> Bool { @time - moment < cycles_per_tick }

// The machine's sensors are set, and it's about to run until the deadline.
//
// This keeps the kernel twice: before the last whole tick, and before the part of one that's left.
// The second is preferred, since only it has what that tick did to the devices. But the tick's last
// step may pass the stop, and then only the first is early enough.
pub inline fn EarlyStop.before_running(edit self, edit runner: Runner, deadline: Int) {
  if not @is_within_a_tick_of(deadline) { return }
  runner.catch_up()
  if not @is_passed_by(runner.kernel()) { @kernel = Box.of(runner.kernel()) }
}

// The kernel has just finished a step, whose news is about to be added to the story.
pub fn EarlyStop.before_news(edit self, kernel: Kernel, story: Story) {
  if @is_passed_by(kernel) { @story = story }
}

// Takes out of the story whatever hadn't happened by the stop, and returns the kernel as it was
// then. The machine has to have been run that far.
pub fn EarlyStop.go_back(take self, edit story: Story) -> Kernel {
  if @story.take() is some(earlier) { story = earlier }

  var kernel = @kernel.take() else panic("no step is as long as a tick")
  kernel.stop_at(@time)
  kernel
}

fn EarlyStop.is_passed_by(self, kernel: Kernel) -> Bool { kernel.ledger.clock > @time }
