// The timeline of a run, in words.
import ./devices { Device }
import ./fire { Fire }
import ./grants { Word, page_size }
import ./kernel { Event, Kernel }
import ./ledger { cycles_per_second }
import ./processor { Fault }

const watts_per_mark = 500_000
const bar_width = 24

type Megawatts = Decimal(1)

pub type Story {
  pub readonly text: Text = "",

  // How many of each it has told of.
  pub readonly kills: Int = 0,
  pub readonly panics: Int = 0,
}

pub fn Story.new() -> Story { Story {} }

pub fn Story.tell(edit self, kernel: Kernel, news: Str) {
  hundredths = kernel.ledger.clock / (cycles_per_second / 100)
  (minutes, seconds) = (hundredths / 6000, hundredths / 100 % 60)
  @text.add(
    "{minutes.zero_pad(2)}:{seconds.zero_pad(2)}.{(hundredths % 100).zero_pad(2)}  {news}\n"
  )
}

// The tank and the pump are shown as the crew sees them, on the panel.
pub fn Story.show_gauges(edit self, kernel: Kernel, fire: Fire) {
  marks = fire.heat.ceil_div(watts_per_mark)
  bar = if marks > bar_width { "#".repeat(bar_width - 1) + ">" } else { "#".repeat(marks) }
  megawatts = Megawatts(fire.heat).div(1_000_000, :half_up).text().pad_start(4)
  liters = kernel.memory.words[devices.liters_gauge].with_commas().pad_start(5)
  pressure = "{kernel.memory.words[devices.pressure_gauge]}".pad_start(3)
  @tell(kernel, "[{bar.pad_end(bar_width)}] {megawatts} MW   tank {liters} L   pump {pressure} kPa")
}

pub fn Story.tell_event(edit self, kernel: Kernel, event: Event) {
  if event is :killed(_, _, _) { @kills += 1 }
  if event is :panicked(_, _) { @panics += 1 }

  news = match event {
    :exited(process) => "{kernel.images[process].name} exited."
    :restarted(process) => "restarted {kernel.images[process].name}."
    :reply_refused(process) =>
      "refused an answer from {kernel.images[process].name}, whose reply object was no good."
    :killed(process, fault, woken) => {
      "killed {kernel.images[process].name}, which {describe(fault)}, "
        + "and woke {woken.with_noun("caller", "callers")} with an error."
    }
    :panicked(process, fault) =>
      "panicked, because {kernel.images[process].name} {describe(fault)}."
    :rebooted => "rebooted."
  }

  @tell(kernel, "Kernel: {news}")
}

fn describe(fault: Fault) -> Text {
  match fault {
    :bad_read(address) => "tried to read {place(address)}"
    :bad_write(address) => "tried to write to {place(address)}"
    :bad_endpoint(endpoint) => "had no grant for endpoint {endpoint}"
    :divide_by_zero => "divided by zero"
    :past_the_end => "ran past the end of its program"
    :hung => "had hung"
  }
}

fn place(address: Word) -> Text {
  device = Device.all.first_where(device => device.page() == address.floor_div(page_size))
  if device is some(found) { "a register of the {found.name}" } else { "address {address}" }
}

expect describe(:bad_write(devices.fill_open)) == "tried to write to a register of the valves"
expect describe(:bad_read(-1)) == "tried to read address -1"
