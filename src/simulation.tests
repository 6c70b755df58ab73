import ./holding_registers

fn elapsed() -> Int { shared_state.read(Shared, now => now.plant.elapsed) }

fn write_speed(speed: Speed) {
  shared_state.change(Shared, (draft, _) => holding_registers.write(edit draft, 4, [u16(speed)]))
}

test "the plant catches up after other work has held up its clock" with Shared = new(10) {
  _ = tasks.cancel_when(() => {
    _ = tasks.sleep(1s)
    Timer.block_core(5s)
    tasks.sleep(1050ms)
  }, keep_time)

  expect elapsed() == 70
}

test "a hold-up while the plant was paused isn't made up for" with Shared = new(0) {
  _ = tasks.cancel_when(() => {
    _ = tasks.sleep(1050ms)
    Timer.block_core(5s)
    write_speed(100)
    tasks.sleep(1020ms)
  }, keep_time)

  expect 100 <= elapsed() <= 110  // The clock moves in beats of a tenth of a second.
}
