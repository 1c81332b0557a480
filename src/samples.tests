// Small processes for tests, which meet at endpoint 0. Each takes its priority first.
import ./assembler { Assembler, assemble }
import ./grants { Grants }
import ./instructions { r0 }
import ./kernel { Image }
import ./process { Priority }

// It serves the endpoint, and may write page 0.
pub fn server(priority: Priority, body: fn(edit Assembler)) -> Image {
  Image {
    name: "server",
    priority,
    grants: Grants(writes: [0], serves: [0]),
    program: assemble(body),
  }
}

// It may call the endpoint, and write page 1.
pub fn client(priority: Priority, body: fn(edit Assembler)) -> Image {
  Image {
    name: "client",
    priority,
    grants: Grants(writes: [1], calls: [0]),
    program: assemble(body),
  }
}

// Answers each call after adding 1 to r0 that many times.
pub fn adder(priority: Priority, adds: Int = 1) -> Image {
  server(priority, (edit code) => code.serve(0, (edit request) => {
    for _ in 0..adds { request.add(r0, 1) }
  }))
}

// Makes one call, and exits.
pub fn caller(priority: Priority) -> Image { client(priority, (edit code) => code.call(0)) }

pub fn endless_caller(priority: Priority) -> Image {
  client(priority, (edit code) => code.forever((edit again) => again.call(0)))
}
