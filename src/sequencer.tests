fn Sequencer.run(edit self, seconds: Int, bits: u8, heat: Int) {
  for _ in 0..seconds {
    @tick(Lineup { bits }, heat, needed_capacity: heat, least_run_time: 0)
  }
}

fn Sequencer.running_bits(self) -> u8 { Lineup.of(id => @chillers[id].is_running()).bits }

fn settled(bits: u8, heat: Int) -> Sequencer {
  var sequencer = Sequencer.new()
  sequencer.run(400, bits, heat)
  expect sequencer.carrying().bits == bits
  sequencer
}

test "a chiller is released once the last of its replacements is carrying" {
  var sequencer = settled(0b0001, 1200)
  while not sequencer.carrying().includes(Lineup { bits: 0b0110 }) {
    sequencer.run(1, 0b0110, 1200)
    expect sequencer.chillers[0].is_running()
  }

  sequencer.run(1, 0b0110, 1200)
  expect sequencer.running_bits() == 0b0110
  expect sequencer.available().bits == 0b1110
}

test "a replacement that's too small releases nothing" {
  var sequencer = settled(0b0001, 1401)
  sequencer.run(1000, 0b0010, 1401)
  expect sequencer.running_bits() == 0b0011
}

test "a wavering choice doesn't keep the plant from starting" {
  var sequencer = Sequencer.new()
  for _ in 0..4 {
    sequencer.run(5, 0b0001, 1300)
    sequencer.run(5, 0b0010, 1280)
  }

  expect sequencer.chillers[0].is_running()
}

test "whatever is running, a choice that wavers between any two lineups reaches one of them" {
  (running, half_period) = (u8(each(1..16)), each(1, 10, 35))
  start = settled(running, 100)
  for first in 1..16 {
    for second in 1..first {
      var sequencer = copy start
      for now in 0..=360 {
        lineup = Lineup { bits: u8(if now / half_period % 2 == 0 { first } else { second }) }
        if sequencer.carrying().includes(lineup) { break }
        expect now < 360
        sequencer.tick(lineup, 100, needed_capacity: 100, least_run_time: 0)
      }
    }
  }
}

test "a start that nothing needs any more is dropped" {
  var sequencer = settled(0b0001, 1300)
  sequencer.run(30, 0b0010, 1280)
  sequencer.run(30, 0b0001, 1300)
  expect sequencer.chillers[1] == Chiller(model_of(1))
}

test "a start that isn't chosen is seen through only if those carrying load fall short" {
  (heat, is_seen_through) = each((2000, false), (2001, true))
  var sequencer = settled(0b0001, 2000)
  sequencer.run(10, 0b0011, heat)
  sequencer.run(40, 0b1001, heat)
  expect sequencer.chillers[1].stage == if is_seen_through { :loading } else { :proving_flow }

  // One that only waited has no rest to sit out.
  sequencer.run(100, 0b1001, heat)
  expect sequencer.chillers[1].stage == :off
  expect sequencer.available().has(1) == not is_seen_through
}

test "an outage stops everything at once, and the restart comes in stages" {
  var sequencer = settled(0b1111, 4800)
  sequencer.set_power(false)
  for _ in 0..900 {
    expect sequencer.chillers.all(chiller => chiller.stage is :closing_valves | :off)
    sequencer.run(1, 0b1111, 4800)
  }

  sequencer.set_power(true)
  var starts = List<(Int, u8)>()
  for second in 1..=300 {
    before = sequencer.running_bits()
    sequencer.run(1, 0b1111, 4800)
    if sequencer.running_bits() != before { starts.push((second, sequencer.running_bits())) }
  }

  expect starts == [(52, 0b0001), (82, 0b0011), (112, 0b0111), (142, 0b1111)]
}

test "nothing starts while the power flickers" {
  var sequencer = Sequencer.new()
  for _ in 0..10 {
    sequencer.set_power(false)
    sequencer.set_power(true)
    sequencer.run(15, 0b1111, 4800)
    expect sequencer.chillers.all(chiller => chiller.stage is :off)
  }
}

test "a mended chiller counts among the rest exactly if its start goes on to succeed" {
  fault = each(ChillerSwitch.pump_broken, :valves_stuck)
  for mended_after in 0..60 {
    var sequencer = Sequencer.new()
    sequencer.set_switch(:chiller(0, fault), true, 1800)
    sequencer.run(mended_after, 0b0001, 1800)
    sequencer.set_switch(:chiller(0, fault), false, 1800)
    was_counted = sequencer.could_cope_without(1, 1800)
    sequencer.run(60, 0b0001, 1800)
    expect was_counted == sequencer.chillers[0].is_running()
  }
}
