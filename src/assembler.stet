// Builds a program by calls. Loops and conditions take their bodies as closures, so there are no
// labels to leave dangling.
import ./grants { Endpoint }
import ./instructions { Comparison, Instruction, Operand, Register, Target }

// A register, or a constant that fits in 32 bits.
pub trait Source { operand(self) -> Operand }

pub Register is Source {
  fn operand(self) -> Operand { :register(self) }
}

pub Int is Source {
  fn operand(self) -> Operand { :constant(i32(self)) }
}

pub type Assembler { code: List<Instruction> = [] }

// The process exits when it reaches the end of what `body` wrote.
pub fn assemble(body: fn(edit Assembler)) -> List<Instruction> {
  var assembler = Assembler {}
  body(edit assembler)
  assembler.exit()
  assembler.code
}

pub fn Assembler.move(edit self, to: Register, from: any Source) {
  @code.push(:move(to, from.operand()))
}

pub fn Assembler.add(edit self, to: Register, amount: any Source) {
  @code.push(:add(to, amount.operand()))
}

pub fn Assembler.subtract(edit self, to: Register, amount: any Source) {
  @code.push(:subtract(to, amount.operand()))
}

pub fn Assembler.multiply(edit self, to: Register, factor: any Source) {
  @code.push(:multiply(to, factor.operand()))
}

pub fn Assembler.divide(edit self, to: Register, divisor: any Source) {
  @code.push(:divide(to, divisor.operand()))
}

pub fn Assembler.load(edit self, to: Register, address: any Source) {
  @code.push(:load(to, address.operand()))
}

pub fn Assembler.store(edit self, address: any Source, from: any Source) {
  @code.push(:store(address.operand(), from.operand()))
}

pub fn Assembler.read_clock(edit self, to: Register) { @code.push(:read_clock(to)) }

pub fn Assembler.call(edit self, endpoint: Endpoint) { @code.push(:trap(:call(endpoint))) }
pub fn Assembler.send(edit self, endpoint: Endpoint) { @code.push(:trap(:send(endpoint))) }
pub fn Assembler.receive(edit self, endpoint: Endpoint) { @code.push(:trap(:receive(endpoint))) }
pub fn Assembler.reply(edit self) { @code.push(:trap(:reply)) }
pub fn Assembler.sleep_until(edit self, time: Register) { @code.push(:trap(:sleep_until(time))) }
pub fn Assembler.exit(edit self) { @code.push(:trap(:exit)) }

pub fn Assembler.when(
  edit self,
  left: Register,
  comparison: Comparison,
  right: any Source,
  body: fn(edit Assembler),
) {
  test_at = @code.size
  @code.push(:jump(0))  // This holds the place until the body's size is known.
  body(edit self)
  @code[test_at] = :jump_unless(left, comparison, right.operand(), @here())
}

pub fn Assembler.repeat_while(
  edit self,
  left: Register,
  comparison: Comparison,
  right: any Source,
  body: fn(edit Assembler),
) {
  top = @here()
  @when(left, comparison, right, (edit code) => {
    body(edit code)
    code.code.push(:jump(top))
  })
}

pub fn Assembler.forever(edit self, body: fn(edit Assembler)) {
  top = @here()
  body(edit self)
  @code.push(:jump(top))
}

// A server's loop. `handle` finds each request in r0 to r3, and leaves its answer there.
pub fn Assembler.serve(edit self, endpoint: Endpoint, handle: fn(edit Assembler)) {
  @receive(endpoint)
  @forever((edit code) => {
    handle(edit code)
    code.code.push(:trap(:reply_and_receive(endpoint)))
  })
}

fn Assembler.here(self) -> Target { Target(@code.size) }
