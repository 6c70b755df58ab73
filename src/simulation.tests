test "the plant catches up after other work has held up its clock" with Shared = new(10) {
  _ = tasks.cancel_when(() => {
    _ = tasks.sleep(1s)
    Timer.block_core(5s)
    tasks.sleep(1050ms)
  }, keep_time)

  expect shared_state.read(Shared, now => now.plant.elapsed) == 70
}
