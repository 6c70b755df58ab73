import ./water { tank_capacity }

fn settled(heat: Heat) -> Plant {
  var plant = Plant { ..Plant.new(), heat }
  plant.advance(3600)
  plant
}

// The capacity of the other three, for each chiller.
const rest_capacities: [Heat; 4] = [2900, 3500, 3900, 4400]

// A plant in which this chiller is running, and has just been taken out of service.
fn settled_and_leaving(leaving: ChillerId) -> Plant {
  var plant = settled([1800, 700, 3800, 100][leaving])
  expect plant.sequencer.chillers[leaving].is_running()
  plant.set_switch(:chiller(leaving, :out_of_service), true)
  plant
}

// The chiller has to be released within ten minutes, whatever `disturb` does before each second.
fn expect_release(start: Plant, leaving: ChillerId, disturb: fn(edit Plant, Int)) {
  var plant = copy start, second = 0
  while plant.sequencer.chillers[leaving].is_running() {
    expect second < 600
    disturb(edit plant, second)
    plant.advance(1)
    second += 1
  }
}

test "the tank carries the building until the chillers do, and is then refilled" {
  var plant = Plant { ..Plant.new(), heat: 1800 }
  plant.advance(30)
  expect plant.loads() == [0, 0, 0, 0]
  expect plant.water.stored() == tank_capacity - 30 * 1800
  plant.advance(3600)
  expect plant.loads() == [1800, 0, 0, 0]
  expect plant.water.stored() == tank_capacity
}

test "after a step in the heat, the water stays cold and the plant settles on the cheapest lineup" {
  var plant = settled(each(0, 700, 4000))
  plant.heat = each(0, 30, 300, 1400, 1950, 3300, 4500)
  for _ in 0..7200 {
    plant.advance(1)
    expect plant.water.supply_temperature() == 70
  }

  cheapest = planner.cheapest_lineup(Lineup { bits: 0b1111 }, plant.heat, plant.wet_bulb)
  expect plant.sequencer.carrying() == cheapest
  before = plant
  plant.advance(1)
  expect plant.sequencer == before.sequencer and plant.water == before.water
}

test "a heat below every minimum runs the smallest chiller at its minimum" {
  expect settled(20).loads() == [0, 0, 0, 50]
}

test "an overload runs everything, spends the tank, and is recovered from" {
  var plant = settled(6000)
  expect plant.loads() == [2000, 1400, 1000, 500]
  expect plant.water.supply_temperature() > 70
  plant.heat = 1800
  plant.advance(3600)
  expect plant.water.stored() == tank_capacity and plant.loads() == [1800, 0, 0, 0]
}

test "the tank refills at 500 kW, or with all that the chillers have once it's been low" {
  (percent, refill_kw) = each((95, 500), (60, 500), (1, 4900 - 700))
  var plant = settled(700)
  plant.water.tick(tank_capacity / 100 * (percent - 100))
  var fastest = 0
  for _ in 0..3600 {
    before = plant.water.stored()
    plant.advance(1)
    fastest = max(fastest, plant.water.stored() - before)
  }

  expect fastest == refill_kw and plant.water.stored() == tank_capacity
}

test "a heat that swings back and forth never spends the tank" {
  var plant = settled(200)
  half_period = each(10, 45, 120, 300, 900)
  for second in 0..4 * 3600 {
    plant.heat = if second / half_period % 2 == 0 { 4500 } else { 200 }
    plant.advance(1)
    expect plant.water.stored() > 0
  }
}

test "a chiller leaves service under any wavering heat whose peaks the rest could cover" {
  leaving = each(0..4)
  (start, rest_capacity) = (settled_and_leaving(leaving), rest_capacities[leaving])

  // The dips fall on both sides of the 60 seconds for which a peak is remembered.
  (peak_time, dip_time) = (each(1, 45), each(1, 29, 58, 59, 60, 61))
  for peak in [500, 1400, 2400, rest_capacity] {
    for dip in [0, 255, peak / 2] {
      expect_release(start, leaving, (edit plant, second) => {
        plant.heat = if second % (peak_time + dip_time) < peak_time { peak } else { dip }
      })
    }
  }
}

test "a chiller leaves service under any order, even if the order and the heat both waver" {
  leaving = each(0..4)
  (start, rest_capacity) = (settled_and_leaving(leaving), rest_capacities[leaving])

  // Many of these orders are short only in the one second of each peak.
  (dip, dip_time) = (each(0, 400), each(0, 1, 29, 59, 60))
  for bits in 0..16 {
    for step in [0, 1, 7] {
      expect_release(start, leaving, (edit plant, second) => {
        chillers = Lineup { bits: u8((bits + step * second) % 16) }
        plant.order = Order { chillers, time_left: 65535 }
        plant.heat = if second % (1 + dip_time) == 0 { rest_capacity } else { dip }
      })
    }
  }
}

test "a chiller leaves service in the second that its least run time is up, under any order" {
  var start = Plant { ..Plant.new(), least_run_time: each(600, 3600) }
  start.advance(37)
  start.set_switch(:chiller(0, :out_of_service), true)
  for bits in 0..16 {
    var plant = copy start
    plant.order = Order { chillers: Lineup { bits: u8(bits) }, time_left: 65535 }
    plant.advance(plant.least_run_time - 1)
    expect plant.sequencer.chillers[0].is_running()
    plant.advance(1)
    expect not plant.sequencer.chillers[0].is_running()
  }
}

test "whatever is ordered, the plant takes over before a heat that returns can spend the tank" {
  var start = settled(each(300, 1400, 2900, 4400))
  for bits in 0..16 {
    var plant = copy start
    plant.order = Order { chillers: Lineup { bits: u8(bits) }, time_left: 65535 }

    // A spell without heat leaves only the order's chillers running.
    heat = replace(edit plant.heat, 0)
    plant.advance(1200)
    plant.heat = heat
    for _ in 0..3600 {
      plant.advance(1)
      expect plant.water.stored() > 0
    }
  }
}

test "the recent heat counts the seconds of an outage, and none before the program began" {
  var plant = Plant { ..Plant.new(), heat: 100 }
  plant.set_switch(:mains, false)
  plant.advance(1)
  plant.heat = 0
  plant.advance(59)
  expect plant.recent_heat.peak() == 100
  plant.advance(1)
  expect plant.recent_heat.peak() == 0
}

test "one long step is the same as that many seconds" {
  var start = settled(1800)
  start.set_switch(:mains, false)
  start.set_switch(:mains, true)
  var stepped = copy start
  for seconds in 0..=3600 {
    if seconds is 0 | 1 | 2 | 777 | 3599 | 3600 {
      var jumped = copy start
      jumped.advance(seconds)
      expect jumped == stepped
    }

    stepped.tick()
  }
}
