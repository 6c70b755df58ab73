import ./holding_registers

fn elapsed() -> Int { shared_state.read(Shared, now => now.plant.elapsed) }

fn write_register(address: u16, value: u16) {
  shared_state.change(Shared, (draft, _) => holding_registers.write(edit draft, address, [value]))
}

fn write_speed(speed: Speed) { write_register(4, u16(speed)) }

test "the plant catches up after other work has held up its clock" with Shared = new(10) {
  _ = tasks.cancel_when(() => {
    _ = tasks.sleep(1s)
    Timer.block_core(5s)
    tasks.sleep(1050ms)
  }, keep_time)

  expect elapsed() == 70
}

test "the plant makes up the beats that it loses to several busy callers" with Shared = new(100) {
  _ = tasks.cancel_when(() => {
    _ = tasks.map_index(3, _ => {
      for _ in 0..20 {
        Timer.block_core(50ms)
        _ = tasks.sleep(0s)
      }
    })

    tasks.sleep(5ms)
  }, keep_time)

  expect elapsed() == 300
}

test "a hold-up while the plant was paused isn't made up for" with Shared = new(0) {
  _ = tasks.cancel_when(() => {
    _ = tasks.sleep(1050ms)
    Timer.block_core(5s)
    write_speed(100)
    tasks.sleep(1020ms)
  }, keep_time)

  expect 101 <= elapsed() <= 103  // The clock moves in beats of a hundredth of a second.
}

// A caller sets a speed, and then the server runs for a while and is held up for a while.
type Milliseconds = Int where 0 <= it <= 3000
type LowSpeed = Int where 0 <= it <= 100
data Stint { speed: LowSpeed, running: Milliseconds, held_up: Milliseconds }
type Stints = List<Stint> where it.size <= 8

test "the plant keeps to each speed from the moment that it's set" (stints: Stints)
    with Shared = new(0) {
  tasks.cancel_when(() => {
    var speed = 0, since = Clock.monotonic(), elapsed_then = 0
    for stint in stints {
      if stint.speed != speed {
        speed = stint.speed
        since = Clock.monotonic()
        elapsed_then = elapsed()
      }

      write_speed(speed)
      _ = tasks.sleep(Duration.from_ms(stint.running) + 10ms)

      // It's right to within a beat, and the second that's lost to rounding.
      error_ms = 1000 * (elapsed() - elapsed_then) - speed * (Clock.monotonic() - since).ms()
      expect error_ms.abs() <= 10 * speed + 1000
      Timer.block_core(Duration.from_ms(stint.held_up))
    }
  }, keep_time)
}

test "at the top speed, a controller that renews a short time keeps its order"
    with Shared = new(0) {
  write_register(5, 6)
  write_register(6, 3600)
  write_register(3, 600)
  write_register(6, 120)
  write_speed(3600)
  tasks.cancel_when(() => {
    while elapsed() < 600 + 5 * 3600 {
      write_register(6, 120)
      _ = tasks.sleep(2ms)
    }
  }, keep_time)

  chillers = shared_state.read(Shared, now => now.plant.sequencer.chillers)
  expect chillers.map(chiller => chiller.starts) == [0, 1, 1, 0]
}

type Speeds = List<Speed> where it.size <= 3

test "a caller never sees a step of more than a hundredth of the speed, rounded up" (speeds: Speeds)
    with Shared = new(0) {
  tasks.cancel_when(() => {
    for speed in speeds {
      write_speed(speed)
      for _ in 0..250 {
        before = elapsed()
        _ = tasks.sleep(1ms)
        expect elapsed() - before <= speed.ceil_div(100)
      }
    }
  }, keep_time)
}
