test "a round trip costs 366 cycles, or 586 without handoffs" {
  (allows_handoff, cycles) = each((true, 366), (false, 586))
  policy = Policy { allows_handoff }
  expect run(11, policy).kernel().ledger.clock - run(10, policy).kernel().ledger.clock == cycles
}

test "a bench makes as many round trips as were asked for" (count: u8) {
  expect run(Int(count) + 1, Policy {}).kernel().round_trips == Int(count) + 1
}

test "the client can count to the largest number of round trips" {
  var kernel = Kernel.boot([server(), client(999_999_999_999_999)])
  expect kernel.run_until(1000) is none
  expect kernel.contexts[client_id].get(r(4)) == 999_999_999_999_999
}

test "skipping laps changes nothing in a bench" {
  (count, allows_handoff) = (each(1, 136, 137, 138, 5000, 12_345), each(true, false))
  var plain = Kernel.boot([server(), client(count)], Policy { allows_handoff })
  expect plain.run_until(Int.max_value()) == :exited(client_id)
  kernel.expect_alike(run(count, Policy { allows_handoff }).kernel(), plain)
}

test "skipping laps changes nothing in a bench whose server is in the kernel" {
  (count, allows_handoff) = (each(1, 300, 301, 302, 5000, 12_345), each(true, false))
  var plain = Kernel.boot([server().in_kernel(), client(count)], Policy { allows_handoff })
  expect plain.run_until(Int.max_value()) == :exited(client_id)
  kernel.expect_alike(
    run(count, Policy { allows_handoff }, is_server_in_kernel: true).kernel(),
    plain,
  )
}

test "a bench makes the largest number of round trips" {
  most = 1_000_000_000_000_000
  kernel = run(most, Policy { allows_handoff: each(true, false) }, each(false, true)).kernel()
  expect kernel.round_trips == most and kernel.contexts[client_id].get(r0) == most
}

test "a client that never stops can't crash the runner" {
  endless = assemble((edit start) => start.forever((edit code) => code.call(endpoint)))
  policy = Policy { allows_handoff: each(true, false) }
  var runner = Runner(Kernel.boot([server(), Image { ..client(1), program: endless }], policy))
  expect runner.run_until(Int.max_value()) is none
  runner.catch_up()
  expect runner.kernel().round_trips > 15_000_000_000_000_000
}
