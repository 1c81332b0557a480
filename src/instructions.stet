// The processor's instruction set.
import ./grants { Endpoint, Word }

pub const register_count = 16

pub data Register { number: u8 } where number < register_count

// r0 to r3 carry a whole message.
pub const message_size = 4
pub const r0 = Register { number: 0 }
pub const r1 = Register { number: 1 }
pub const r2 = Register { number: 2 }
pub const r3 = Register { number: 3 }

// The kernel never touches r4 to r13.
pub fn r(number: u8) -> Register { Register { number } }

// The kernel puts the result of each message operation here.
pub const status = Register { number: 14 }

// A receiver finds the caller's reply object here, and answers whichever one is here. It may save
// one and put it back, to answer calls out of order.
pub const reply_object = Register { number: 15 }

pub table Status | code: Word {
  ok             | 0
  driver_dead    | 1  // The endpoint's server has died, or it has none.
  bad_reply      | 2  // The reply object is used up, or isn't this process's.
}

// What a receiver finds in `reply_object` if the sender wants no answer.
pub const no_reply: Word = 0

pub type Operand = register(Register) | constant(i32)

// A position in a program, which isn't in memory and can't be changed.
pub type Target = u32

pub type Comparison = equal | not_equal | less | less_or_equal | greater | greater_or_equal

pub type Instruction =
  | move(Register, Operand)
  | add(Register, Operand)  // Arithmetic wraps, and leaves its result in the register.
  | subtract(Register, Operand)
  | multiply(Register, Operand)
  | divide(Register, Operand)  // This rounds toward zero.
  | load(to: Register, address: Operand)
  | store(address: Operand, from: Operand)
  | read_clock(Register)
  | jump(Target)
  | jump_unless(Register, Comparison, Operand, Target)
  | trap(Syscall)

pub type Syscall =
  | call(Endpoint)  // Sends a message, and waits for the answer.
  | send(Endpoint)  // Waits only until the message has been received.
  | receive(Endpoint)
  | reply
  | reply_and_receive(Endpoint)  // Does both for the price of one trap.
  | sleep_until(Register)
  | exit

pub inline fn Comparison.holds(self, left: Word, right: Word) -> Bool {
  match self {
    :equal => left == right
    :not_equal => left != right
    :less => left < right
    :less_or_equal => left <= right
    :greater => left > right
    :greater_or_equal => left >= right
  }
}

// Dividing the lowest word by -1 is the one division that overflows.
pub fn wrapping_divide(dividend: Word, divisor: Word) -> Word {
  require divisor != 0

  if divisor == -1 { 0 -% dividend } else { dividend / divisor }
}
