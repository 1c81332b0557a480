import ./grants { Grants }
import ./instructions { r0, r1, r2 }
import ./ledger { Ledger }
import ./memory { Memory }
import ./processor { Context }

test "a server's loop answers and receives in one trap" {
  expect assemble((edit code) => code.serve(3, (edit body) => body.add(r0, r1))) == [
    :trap(:receive(3)),
    :add(r0, :register(r1)),
    :trap(:reply_and_receive(3)),
    :jump(1),
    :trap(:exit),
  ]
}

test "a condition nests in a loop" (limit: u8) {
  // This adds up the odd numbers below the limit, in word 9.
  program = assemble((edit code) => code.repeat_while(r0, :less, Int(limit), (edit pass) => {
    pass.move(r1, r0)
    pass.divide(r1, 2)
    pass.multiply(r1, 2)
    pass.when(r1, :not_equal, r0, (edit odd) => {
      odd.load(r2, 9)
      odd.add(r2, r0)
      odd.store(9, r2)
    })

    pass.add(r0, 1)
  }))

  var context = Context {}, memory = Memory.new(), ledger = Ledger.new()
  stop =
    processor.run(0, program, Grants(writes: [0]), edit context, edit memory, edit ledger, 9999)
  expect stop == :trap(:exit) and memory.words[9] == Int(limit / 2).pow(2)
}
