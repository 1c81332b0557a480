test "the gauge's megawatts are the nearest, with a half going up" {
  kernel = Kernel.boot([])
  offset = each(-1, 0, 1)
  for tenths in 0..300 {
    var story = Story.new()
    story.show_gauges(kernel, fire.with_heat(100_000 * tenths + 50_000 + offset))
    nearest = tenths + Int(offset >= 0)
    expect story.text.contains(" {nearest / 10}.{nearest % 10} MW")
  }
}
