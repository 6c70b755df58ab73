// Mistreats the plant at random through its coils and orders, while a watcher with its own clock
// checks the rules against nothing but what a caller could read.
import random
import ./coils
import ./equipment { Lineup }
import ./inputs { discrete, register }
import ./order { Order }
import ./plant { Plant }
import ./weather { Weather }

const capacities: [Int; 4] = [2000, 1400, 1000, 500]
const minimums: [Int; 4] = [600, 280, 250, 50]
const rest_times: [Int; 4] = [900, 300, 600, 180]
const pump_tenths_of_kw: [Int; 4] = [200, 150, 90, 50]  // for each of a chiller's two pumps
const fan_tenths_of_kw: [Int; 3] = [300, 180, 80]

type Watcher {
  plant: Plant = Plant.new(),
  now: Int = 0,
  heats: List<Int> = [],  // for every second so far
  was_running: [Bool; 4] = [false; 4],
  stopped_at: [Int?; 4] = [none; 4],
  flowing_since: [Int?; 4] = [none; 4],
  last_start: Int? = none,
  starts: [Int; 4] = [0; 4],
  releases: Int = 0,
  ordered: u8 = 0,
  order_ends_at: Int = 0,
  least_run_ends_at: [Int; 4] = [0; 4],
  delayed_releases: Int = 0,
  power_sum: Int = 0,  // of input register 8, as each second began
}

pub fn block(id: Int) -> Int { 100 * (id + 1) }

fn Watcher.is_running(self, id: Int) -> Bool { discrete(@plant, block(id) + 4) }

// The capacity of the chillers that pass a test.
pub fn capacity_where(counts: fn(Int) -> Bool) -> Int {
  [0, 1, 2, 3].filter(counts).sum(id => capacities[id])
}

fn Watcher.margin(self) -> Int {
  if discrete(@plant, 3) { 500 } else { 0 }
}

fn Watcher.set_coil(edit self, address: Int, is_on: Bool) {
  was_on = coils.get(@plant, address)
  is_withdrawal = address % 100 == 3 and is_on and not was_on
  coils.write(edit @plant, u16(address), [is_on]) catch e {
    expect is_withdrawal and e == :device_failure and not coils.get(@plant, address)
    return
  }

  expect coils.get(@plant, address) == is_on
  if is_withdrawal {
    is_sound =
      List.filled_by(4, id => not [0, 1, 2, 3].any(at => coils.get(@plant, block(id) + at)))
    expect capacity_where(id => is_sound[id]) >= @plant.heat + @margin()
  }

  @look()
}

fn Watcher.give_order(edit self, bits: u8, seconds: u16) {
  @ordered = bits
  @order_ends_at = @now + seconds
  @plant.order = Order { chillers: Lineup { bits }, time_left: seconds }
}

fn has_bit(bits: Int, id: Int) -> Bool { ((bits >> id) & 1) == 1 }

// Whether it's running, and other chillers are chosen that will have taken over in the next second.
fn Watcher.is_replaced(self, id: Int) -> Bool {
  chosen = [0, 1, 2, 3].filter(other => has_bit(@reading(14), other))
  capacity = capacity_where(other => chosen.has(other))
  @is_running(id)
    and chosen.all(other => other != id and @reading(block(other)) == 5)
    and @plant.heat + @margin() <= capacity
    and @heats.last_items(59).all(heat => heat + @margin() <= capacity)
}

// The chillers that a short order should leave going in the next second, if it gives up the rest.
fn Watcher.left_by_short_order(self) -> List<Int>? {
  if @reading(19) != 1 or not discrete(@plant, 5) { return none }
  chosen = [0, 1, 2, 3].filter(id => has_bit(@reading(14), id))
  carrying = [0, 1, 2, 3].filter(id => @reading(block(id)) == 5)
  if not chosen.all(id => carrying.has(id)) { return none }
  peak = max(@plant.heat, @heats.last_items(59).max() else 0)
  List
    .filled_by(16, bits => carrying.filter(id => chosen.has(id) or has_bit(bits, id)))
    .filter(ids => ids.sum(id => capacities[id]) >= peak)
    .min_by(ids => ids.sum(id => capacities[id]))
}

fn Watcher.check_only_left(self, left: [Int]) {
  for id in 0..4 {
    is_held = @was_running[id] and @now < @least_run_ends_at[id]
    expect (@reading(block(id)) is 1..=5) == (left.has(id) or is_held)
  }
}

fn Watcher.tick(edit self) {
  was_followed = @reading(19) == 1
  was_off = List.filled_by(4, id => @reading(block(id)) == 0)
  due = [0, 1, 2, 3].filter(id => @least_run_ends_at[id] == @now + 1 and @is_replaced(id))
  left = @left_by_short_order()
  demand = @reading(12)
  @power_sum += @reading(8)
  @plant.advance(1)
  @now += 1
  @heats.push(@plant.heat)
  if left is some(ids) and not discrete(@plant, 3) { @check_only_left(ids) }
  for id in 0..4 {
    // The plant takes over in the very second that raises the low tank alarm.
    if was_followed and not discrete(@plant, 3) and was_off[id] and not has_bit(@ordered, id) {
      expect @reading(block(id)) == 0
    }

    // A second that changes the tank's refill may change the choice too.
    if due.has(id) and @reading(12) == demand {
      expect not @is_running(id)
      @delayed_releases += 1
    }

    if not @was_running[id] or @is_running(id) { continue }
    expect @now >= @least_run_ends_at[id]

    // The building doesn't notice a release, even if a heat of the last minute comes back.
    expect register(@plant, 7) >= @plant.heat
    carrying = capacity_where(other => register(@plant, block(other)) == 5)
    expect @heats.last_items(60).all(heat => heat + @margin() <= carrying)
    @releases += 1
  }

  @look()
}

fn Watcher.look(edit self) {
  for id in 0..4 {
    @check_flow(id)
    @check_timing(id)
    load = register(@plant, block(id) + 1)
    expect if @is_running(id) { minimums[id] <= load <= capacities[id] } else { load == 0 }
  }

  if not coils.get(@plant, 0) { expect register(@plant, 8) == 0 }
}

fn Watcher.check_flow(edit self, id: Int) {
  are_valves_open = discrete(@plant, block(id))
  is_condenser_pump_on = discrete(@plant, block(id) + 1)
  is_chilled_pump_on = discrete(@plant, block(id) + 2)
  if is_condenser_pump_on { expect are_valves_open }
  if is_chilled_pump_on { expect is_condenser_pump_on }

  is_flowing = is_chilled_pump_on and not coils.get(@plant, block(id) + 1)
  @flowing_since[id] = if is_flowing { @flowing_since[id] else @now } else { none }
  if @is_running(id) {
    expect @flowing_since[id] is some(since) and @now - since >= 10
  }
}

fn Watcher.check_timing(edit self, id: Int) {
  if @is_running(id) and not @was_running[id] {
    if @stopped_at[id] is some(stop) { expect @now - stop >= rest_times[id] }
    if @last_start is some(start) { expect @now - start >= 30 }
    expect not coils.get(@plant, block(id) + 3)
    @last_start = @now
    @starts[id] += 1
    @least_run_ends_at[id] = @now + @plant.least_run_time
  }

  least_run_left = if @is_running(id) { max(@least_run_ends_at[id] - @now, 0) } else { 0 }
  expect register(@plant, block(id) + 8) == least_run_left
  expect register(@plant, block(id) + 7) == @starts[id]
  if @was_running[id] and not @is_running(id) { @stopped_at[id] = @now }
  @was_running[id] = @is_running(id)
}

fn Watcher.reading(self, address: Int) -> Int { register(@plant, address) }

// Adds up one register of each chiller.
fn Watcher.total(self, at: Int) -> Int { [0, 1, 2, 3].sum(id => @reading(block(id) + at)) }

// The plant's readings and alarms have to agree with each chiller's.
fn Watcher.check_readings(self) {
  @check_capacity()
  @check_power()
  @check_tank()
  @check_order()
}

fn Watcher.is_available(self, id: Int) -> Bool {
  is_resting_or_tripped = @reading(block(id) + 3) > 0 or @reading(block(id) + 4) > 0
  coils.get(@plant, 0) and not is_resting_or_tripped and not coils.get(@plant, block(id) + 3)
}

fn Watcher.check_capacity(self) {
  expect @reading(13) == capacity_where(id => @is_available(id))
  expect @reading(7) == @total(1)
  expect discrete(@plant, 0) == not coils.get(@plant, 0)
  expect discrete(@plant, 1) == (@total(4) > 0)
  expect discrete(@plant, 2) == (@reading(13) < @plant.heat)
}

fn Watcher.check_power(self) {
  var pumps = 0
  for id in 0..4 {
    for at in [1, 2] {
      if discrete(@plant, block(id) + at) { pumps += pump_tenths_of_kw[id] }
    }
  }

  // Each of the four compressors' readings is rounded down by itself.
  expect 0 <= @reading(9) - @total(2) < 4
  expect @reading(10) == pumps
  towers = @reading(16)
  expect @reading(11) == [0, 1, 2].sum(tower => ((towers >> tower) & 1) * fan_tenths_of_kw[tower])
  expect @reading(8) == @reading(9) + @reading(10) + @reading(11)
  expect 65536 * @reading(21) + @reading(22) == @power_sum / 3600
}

fn Watcher.check_tank(self) {
  charge = @reading(6)
  refill = @reading(12) - @plant.heat
  if discrete(@plant, 4) { expect @reading(4) == 0 and @reading(5) == 0 }
  if discrete(@plant, 3) {
    expect charge < 900 and @reading(12) > capacities.sum()
  } else {
    expect (refill == 500 and 500 <= charge < 1000) or (refill == 0 and charge >= 900)
  }
}

fn Watcher.check_order(self) {
  has_time = @now < @order_ends_at
  usable = [0, 1, 2, 3].filter(id => has_bit(@ordered, id) and @is_available(id))
  is_short = usable.sum(id => capacities[id]) < @plant.heat
  is_leaving = [0, 1, 2, 3].any(id => @is_running(id) and coils.get(@plant, block(id) + 3))
  status = match (has_time, discrete(@plant, 3), is_leaving and is_short) {
    (false, _, _) => 0
    (true, true, _) => 2
    (true, false, true) => 3
    (true, false, false) => 1
  }

  expect @reading(19) == status and discrete(@plant, 5) == (has_time and is_short)
  expect @reading(14) == if status == 1 { usable.sum(id => 1 << id) } else { @reading(20) }
}

fn Watcher.mistreat(edit self, edit rng: random.Rng) {
  match rng.below(10) {
    0 | 1 => @plant.heat = rng.below(1 + rng.below(6001))
    2 => @plant.set_weather(Weather { temperature: rng.below(951) - 400, humidity: rng.below(101) })
    3 => @set_coil(0, rng.below(4) > 0)
    4..=6 => @set_coil(block(rng.below(4)) + rng.below(4), rng.below(5) == 0)
    else => {
      for _ in 0..rng.below(1 + rng.below(300)) { @tick() }
    }
  }
}

fn Watcher.expect_recovery(edit self) {
  @set_coil(0, true)
  for id in 0..4 {
    for at in 0..4 { @set_coil(block(id) + at, false) }
  }

  // A start that was already failing may trip yet.
  for _ in 0..60 { @tick() }
  for id in 0..4 { @set_coil(block(id), false) }

  @plant.heat = 1800
  @plant.set_weather(Weather {})
  for _ in 0..3 * 3600 { @tick() }
  expect [0, 6, 15].map(address => register(@plant, address)) == [70, 1000, 0b0001]
}

test "the rules hold under mistreatment, and the plant recovers once it stops" {
  var rng = random.new(each(0..40)), watcher = Watcher {}
  for _ in 0..1000 {
    watcher.mistreat(edit rng)
    watcher.check_readings()
  }

  expect watcher.starts.sum() >= 10 and watcher.releases >= 1
  watcher.expect_recovery()
}

test "the rules hold under any orders too, and the plant recovers once its controller dies" {
  var rng = random.new(each(0..20)), watcher = Watcher {}, statuses = Set<Int>()
  for _ in 0..1000 {
    if rng.below(8) == 0 { watcher.give_order(u8(rng.below(16)), u16(rng.below(900))) }
    watcher.mistreat(edit rng)
    watcher.check_readings()
    statuses.add(watcher.reading(19))
  }

  expect statuses.has(1) and statuses.size >= 3
  watcher.expect_recovery()
}

test "the rules hold under any least run times too, and the plant recovers" {
  var rng = random.new(each(0..20)), watcher = Watcher {}
  for _ in 0..1000 {
    if rng.below(8) == 0 {
      watcher.plant.least_run_time = u16(rng.below(1 + rng.below(3601)))
    }

    if rng.below(16) == 0 { watcher.give_order(u8(rng.below(16)), u16(rng.below(900))) }
    watcher.mistreat(edit rng)
    watcher.check_readings()
  }

  expect watcher.starts.sum() >= 10
  watcher.expect_recovery()
}

test "the rules hold under short orders that follow an order for all four" {
  var rng = random.new(each(0..20)), watcher = Watcher {}, short_releases = 0
  for _ in 0..12 {
    watcher.plant.least_run_time = u16(rng.below(2) * rng.below(900))
    watcher.give_order(15, 65535)
    for _ in 0..rng.below(1200) { watcher.tick() }

    // The heats that matter are those that some of the chillers can only just cover.
    watcher.give_order(u8(rng.below(16) & rng.below(16)), 65535)
    for _ in 0..4 {
      watcher.plant.heat = capacity_where(_ => rng.below(2) == 0) + rng.below(2)
      before = watcher.releases
      for _ in 0..rng.below(120) { watcher.tick() }
      watcher.check_readings()
      if watcher.reading(19) == 1 and discrete(watcher.plant, 5) {
        short_releases += watcher.releases - before
      }
    }
  }

  expect short_releases >= 1
}

test "a heat that wavers by 2% around 1400 kW makes short runs only with no least run time" {
  var rng = random.new(1), watcher = Watcher {}, shortest = Int.max_value(), started_at = [0; 4]
  watcher.plant.least_run_time = each(0, 600)

  // At 25 C, chiller 1 would be the cheapest on both sides of 1400 kW.
  watcher.plant.set_weather(Weather { temperature: 200 })
  for second in 0..6 * 3600 {
    if second % 60 == 0 { watcher.plant.heat = 1372 + rng.below(57) }
    was_running = watcher.was_running
    watcher.tick()
    for id in 0..4 {
      if watcher.is_running(id) == was_running[id] { continue }
      if was_running[id] { shortest = min(shortest, second - started_at[id]) }
      started_at[id] = second
    }
  }

  if watcher.plant.least_run_time == 0 {
    expect shortest < 300
  } else {
    expect shortest == 600 and watcher.delayed_releases >= 1
  }
}
