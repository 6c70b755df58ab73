// Mistreats the plant at random through its coils and orders, while a watcher with its own clock
// checks the rules against nothing but what a caller could read.
import random
import ./coils
import ./equipment { Lineup }
import ./order { Order }
import ./plant { Plant }
import ./register_map {
  ChillerCoil, ChillerReading, ChillerStatus, chiller_coil, chiller_reading, has_alarm, has_power,
  has_status, is_set, mains_coil, reading,
}
import ./weather { Weather }

const capacities: [Int; 4] = [2000, 1400, 1000, 500]
const minimums: [Int; 4] = [600, 280, 250, 50]
const rest_times: [Int; 4] = [900, 300, 600, 180]
const pump_tenths_of_kw: [Int; 4] = [200, 150, 90, 50]  // for each of a chiller's two pumps
const fan_tenths_of_kw: [Int; 3] = [300, 180, 80]

// README.md's codes for a chiller's stage, and for an order that's followed.
const off = 0
const carrying_load = 5
const followed = 1

type Watcher {
  plant: Plant = Plant.new(),
  now: Int = 0,
  heats: List<Int> = [],  // for every second so far
  was_running: [Bool; 4] = [false; 4],
  stopped_at: [Int?; 4] = [none; 4],
  flowing_since: [Int?; 4] = [none; 4],
  last_start: Int? = none,
  starts: [Int; 4] = [0; 4],
  releases: Int = 0,
  ordered: u8 = 0,
  order_ends_at: Int = 0,
  statuses: Set<Int> = Set(),  // the order's statuses that have been seen
  least_run_ends_at: [Int; 4] = [0; 4],
  delayed_releases: Int = 0,
  power_sum: Int = 0,  // of the total power, as each second began
}

// What the watcher reads

// The capacity of the chillers that pass a test.
pub fn capacity_where(counts: fn(Int) -> Bool) -> Int {
  [0, 1, 2, 3].filter(counts).sum(id => capacities[id])
}

fn has_bit(bits: Int, id: Int) -> Bool { ((bits >> id) & 1) == 1 }

fn Watcher.is_off(self, id: Int) -> Bool { chiller_reading(@plant, id, :stage) == off }

fn Watcher.is_running(self, id: Int) -> Bool { has_status(@plant, id, :compressor) }

fn Watcher.is_carrying(self, id: Int) -> Bool {
  chiller_reading(@plant, id, :stage) == carrying_load
}

fn Watcher.is_available(self, id: Int) -> Bool {
  is_resting_or_tripped =
    chiller_reading(@plant, id, :rest_left) > 0 or chiller_reading(@plant, id, :trip) > 0
  has_power(@plant) and not is_resting_or_tripped and not is_set(@plant, id, :out_of_service)
}

fn Watcher.chosen(self) -> List<Int> {
  [0, 1, 2, 3].filter(id => has_bit(reading(@plant, :chosen), id))
}

fn Watcher.follows_order(self) -> Bool { reading(@plant, :order_status) == followed }

fn Watcher.follows_short_order(self) -> Bool {
  @follows_order() and has_alarm(@plant, :short_order)
}

fn Watcher.margin(self) -> Int {
  if has_alarm(@plant, :low_tank) { 500 } else { 0 }
}

// Adds up one register of each chiller.
fn Watcher.total(self, which: ChillerReading) -> Int {
  [0, 1, 2, 3].sum(id => chiller_reading(@plant, id, which))
}

// What it checks in each second

// Lets one second pass, and checks what happened in it.
fn Watcher.tick(edit self) {
  barred = @barred_by_order()
  left = @left_by_short_order()
  due = @due_for_release()
  demand = reading(@plant, :demand)
  @pass_second()

  // The plant takes over in the very second that raises the low tank alarm.
  if not has_alarm(@plant, :low_tank) {
    @check_still_off(barred)
    if left is some(ids) { @check_only_left(ids) }
  }

  // A second that changes the tank's refill may change the choice too.
  if reading(@plant, :demand) == demand { @check_released(due) }
  @check_handovers()
  @look()
}

fn Watcher.pass_second(edit self) {
  @power_sum += reading(@plant, :total_power)
  @plant.advance(1)
  @now += 1
  @heats.push(@plant.heat)
}

// The chillers that an order should leave off in the next second.
fn Watcher.barred_by_order(self) -> List<Int> {
  if not @follows_order() { return [] }
  [0, 1, 2, 3].filter(id => @is_off(id) and not has_bit(@ordered, id))
}

fn Watcher.check_still_off(self, barred: [Int]) {
  for id in barred { expect @is_off(id) }
}

// The chillers that a short order should leave going in the next second, if it gives up the rest.
fn Watcher.left_by_short_order(self) -> List<Int>? {
  if not @follows_short_order() { return none }

  chosen = @chosen()
  carrying = [0, 1, 2, 3].filter(id => @is_carrying(id))
  if not chosen.all(id => carrying.has(id)) { return none }
  peak = max(@plant.heat, @heats.last_items(59).max() else 0)
  List
    .filled_by(16, bits => carrying.filter(id => chosen.has(id) or has_bit(bits, id)))
    .filter(ids => ids.sum(id => capacities[id]) >= peak)
    .min_by(ids => ids.sum(id => capacities[id]))
}

fn Watcher.check_only_left(self, left: [Int]) {
  for id in 0..4 {
    is_held = @was_running[id] and @now < @least_run_ends_at[id]
    expect (off < chiller_reading(@plant, id, :stage) <= carrying_load) == (left.has(id) or is_held)
  }
}

// The chillers that have been replaced, and whose least run time is up in the next second.
fn Watcher.due_for_release(self) -> List<Int> {
  [0, 1, 2, 3].filter(id => @least_run_ends_at[id] == @now + 1 and @is_replaced(id))
}

// Whether it's running, and other chillers are chosen that will have taken over in the next second.
fn Watcher.is_replaced(self, id: Int) -> Bool {
  chosen = @chosen()
  capacity = capacity_where(other => chosen.has(other))
  @is_running(id)
    and chosen.all(other => other != id and @is_carrying(other))
    and @plant.heat + @margin() <= capacity
    and @heats.last_items(59).all(heat => heat + @margin() <= capacity)
}

fn Watcher.check_released(edit self, due: [Int]) {
  for id in due { expect not @is_running(id) }
  @delayed_releases += due.size
}

fn Watcher.check_handovers(edit self) {
  for id in 0..4 {
    if not @was_running[id] or @is_running(id) { continue }
    expect @now >= @least_run_ends_at[id]

    // The building doesn't notice a release, even if a heat of the last minute comes back.
    expect reading(@plant, :cooling) >= @plant.heat
    carrying = capacity_where(other => @is_carrying(other))
    expect @heats.last_items(60).all(heat => heat + @margin() <= carrying)
    @releases += 1
  }
}

// What it checks after each second, and each write to a coil

fn Watcher.look(edit self) {
  for id in 0..4 {
    @check_flow(id)
    @check_timing(id)
    @check_load(id)
  }

  if not has_power(@plant) { expect reading(@plant, :total_power) == 0 }
}

fn Watcher.check_flow(edit self, id: Int) {
  are_valves_open = has_status(@plant, id, :valves_open)
  is_condenser_pump_on = has_status(@plant, id, :condenser_pump)
  is_chilled_pump_on = has_status(@plant, id, :chilled_pump)
  if is_condenser_pump_on { expect are_valves_open }
  if is_chilled_pump_on { expect is_condenser_pump_on }

  is_flowing = is_chilled_pump_on and not is_set(@plant, id, :pump_broken)
  @flowing_since[id] = if is_flowing { @flowing_since[id] else @now } else { none }
  if @is_running(id) {
    expect @flowing_since[id] is some(since) and @now - since >= 10
  }
}

fn Watcher.check_timing(edit self, id: Int) {
  if @is_running(id) and not @was_running[id] {
    if @stopped_at[id] is some(stop) { expect @now - stop >= rest_times[id] }
    if @last_start is some(start) { expect @now - start >= 30 }
    expect not is_set(@plant, id, :out_of_service)
    @last_start = @now
    @starts[id] += 1
    @least_run_ends_at[id] = @now + @plant.least_run_time
  }

  least_run_left = if @is_running(id) { max(@least_run_ends_at[id] - @now, 0) } else { 0 }
  expect chiller_reading(@plant, id, :least_run_left) == least_run_left
  expect chiller_reading(@plant, id, :starts) == @starts[id]
  if @was_running[id] and not @is_running(id) { @stopped_at[id] = @now }
  @was_running[id] = @is_running(id)
}

fn Watcher.check_load(self, id: Int) {
  load = chiller_reading(@plant, id, :load)
  expect if @is_running(id) { minimums[id] <= load <= capacities[id] } else { load == 0 }
}

// What it checks when a test asks

// The plant's readings and alarms have to agree with each chiller's.
fn Watcher.check_readings(self) {
  @check_capacity()
  @check_power()
  @check_tank()
  @check_order()
}

fn Watcher.check_capacity(self) {
  expect reading(@plant, :available_capacity) == capacity_where(id => @is_available(id))
  expect reading(@plant, :cooling) == @total(:load)
  expect has_alarm(@plant, :outage) == not has_power(@plant)
  expect has_alarm(@plant, :trip) == (@total(:trip) > 0)
  expect has_alarm(@plant, :short_of_capacity)
    == (reading(@plant, :available_capacity) < @plant.heat)
}

fn Watcher.check_power(self) {
  var pumps = 0
  for id in 0..4 {
    for pump in [ChillerStatus.condenser_pump, :chilled_pump] {
      if has_status(@plant, id, pump) { pumps += pump_tenths_of_kw[id] }
    }
  }

  // Each of the four compressors' readings is rounded down by itself.
  expect 0 <= reading(@plant, :compressor_power) - @total(:compressor_power) < 4
  expect reading(@plant, :pump_power) == pumps
  towers = reading(@plant, :towers)
  expect reading(@plant, :fan_power)
    == [0, 1, 2].sum(tower => ((towers >> tower) & 1) * fan_tenths_of_kw[tower])
  expect reading(@plant, :total_power)
    == reading(@plant, :compressor_power)
      + reading(@plant, :pump_power)
      + reading(@plant, :fan_power)
  expect 65536 * reading(@plant, :energy_high) + reading(@plant, :energy_low) == @power_sum / 3600
}

fn Watcher.check_tank(self) {
  charge = reading(@plant, :tank_charge)
  refill = reading(@plant, :demand) - @plant.heat
  if has_alarm(@plant, :empty_tank) {
    expect reading(@plant, :reserve_minutes) == 0 and reading(@plant, :shortfall_minutes) == 0
  }

  if has_alarm(@plant, :low_tank) {
    expect charge < 900 and reading(@plant, :demand) > capacities.sum()
  } else {
    expect (refill == 500 and 500 <= charge < 1000) or (refill == 0 and charge >= 900)
  }
}

fn Watcher.check_order(self) {
  has_time = @now < @order_ends_at
  usable = [0, 1, 2, 3].filter(id => has_bit(@ordered, id) and @is_available(id))
  is_short = usable.sum(id => capacities[id]) < @plant.heat
  is_leaving = [0, 1, 2, 3].any(id => @is_running(id) and is_set(@plant, id, :out_of_service))
  status = match (has_time, has_alarm(@plant, :low_tank), is_leaving and is_short) {
    (false, _, _) => 0
    (true, true, _) => 2
    (true, false, true) => 3
    (true, false, false) => followed
  }

  expect reading(@plant, :order_status) == status
    and has_alarm(@plant, :short_order) == (has_time and is_short)
  expect reading(@plant, :chosen)
    == if status == followed { usable.sum(id => 1 << id) } else { reading(@plant, :own_choice) }
}

// What it does to the plant

fn Watcher.set_coil(edit self, address: u16, is_on: Bool) {
  was_on = coils.get(@plant, address)
  is_leaving =
    is_on and not was_on and [0, 1, 2, 3].any(id => address == chiller_coil(id, :out_of_service))
  coils.write(edit @plant, address, [is_on]) catch e {
    expect is_leaving and e == :device_failure and not coils.get(@plant, address)
    return
  }

  expect coils.get(@plant, address) == is_on
  if is_leaving {
    is_sound = List.filled_by(4, id => not ChillerCoil.all.any(coil => is_set(@plant, id, coil)))
    expect capacity_where(id => is_sound[id]) >= @plant.heat + @margin()
  }

  @look()
}

fn Watcher.give_order(edit self, bits: u8, seconds: u16) {
  @ordered = bits
  @order_ends_at = @now + seconds
  @plant.order = Order { chillers: Lineup { bits }, time_left: seconds }
}

fn Watcher.mistreat(edit self, edit rng: random.Rng) {
  match rng.below(10) {
    0 | 1 => @plant.heat = rng.below(1 + rng.below(6001))
    2 => @plant.set_weather(Weather { temperature: rng.below(951) - 400, humidity: rng.below(101) })
    3 => @set_coil(mains_coil, rng.below(4) > 0)
    4..=6 => @set_coil(chiller_coil(rng.below(4), ChillerCoil.all[rng.below(4)]), rng.below(5) == 0)
    else => {
      for _ in 0..rng.below(1 + rng.below(300)) { @tick() }
    }
  }
}

fn Watcher.expect_recovery(edit self) {
  @set_coil(mains_coil, true)
  for id in 0..4 {
    for coil in ChillerCoil.all { @set_coil(chiller_coil(id, coil), false) }
  }

  // A start that was already failing may trip yet.
  for _ in 0..60 { @tick() }
  for id in 0..4 { @set_coil(chiller_coil(id, :tripped), false) }

  @plant.heat = 1800
  @plant.set_weather(Weather {})
  for _ in 0..3 * 3600 { @tick() }
  expect reading(@plant, :supply) == 70 and reading(@plant, :tank_charge) == 1000
  expect reading(@plant, :running) == 0b0001
}

// Mistreats a new plant a thousand times. Where odds are given, one time in that many begins with a
// new least run time, or a new order.
fn mistreated(seed: Int, least_run_odds: Int? = none, order_odds: Int? = none) -> Watcher {
  var rng = random.new(seed), watcher = Watcher {}
  for _ in 0..1000 {
    if least_run_odds is some(odds) and rng.below(odds) == 0 {
      watcher.plant.least_run_time = u16(rng.below(1 + rng.below(3601)))
    }

    if order_odds is some(odds) and rng.below(odds) == 0 {
      watcher.give_order(u8(rng.below(16)), u16(rng.below(900)))
    }

    watcher.mistreat(edit rng)
    watcher.check_readings()
    watcher.statuses.add(reading(watcher.plant, :order_status))
  }

  watcher
}

test "the rules hold under mistreatment, and the plant recovers once it stops" {
  var watcher = mistreated(each(0..40))
  expect watcher.starts.sum() >= 10 and watcher.releases >= 1
  watcher.expect_recovery()
}

test "the rules hold under any orders too, and the plant recovers once its controller dies" {
  var watcher = mistreated(each(0..20), order_odds: 8)
  expect watcher.statuses.has(followed) and watcher.statuses.size >= 3
  watcher.expect_recovery()
}

test "the rules hold under any least run times too, and the plant recovers" {
  var watcher = mistreated(each(0..20), least_run_odds: 8, order_odds: 16)
  expect watcher.starts.sum() >= 10
  watcher.expect_recovery()
}

test "the rules hold under short orders that follow an order for all four" {
  var rng = random.new(each(0..20)), watcher = Watcher {}, short_releases = 0
  for _ in 0..12 {
    watcher.plant.least_run_time = u16(rng.below(2) * rng.below(900))
    watcher.give_order(0b1111, 65535)
    for _ in 0..rng.below(1200) { watcher.tick() }

    // The heats that matter are those that some of the chillers can only just cover.
    watcher.give_order(u8(rng.below(16) & rng.below(16)), 65535)
    for _ in 0..4 {
      watcher.plant.heat = capacity_where(_ => rng.below(2) == 0) + rng.below(2)
      before = watcher.releases
      for _ in 0..rng.below(120) { watcher.tick() }
      watcher.check_readings()
      if watcher.follows_short_order() { short_releases += watcher.releases - before }
    }
  }

  expect short_releases >= 1
}

test "a heat that wavers by 2% around 1400 kW makes short runs only with no least run time" {
  var rng = random.new(1), watcher = Watcher {}, shortest = Int.max_value(), started_at = [0; 4]
  watcher.plant.least_run_time = each(0, 600)

  // At 25 C, chiller 1 would be the cheapest on both sides of 1400 kW.
  watcher.plant.set_weather(Weather { temperature: 200 })
  for second in 0..6 * 3600 {
    if second % 60 == 0 { watcher.plant.heat = 1372 + rng.below(57) }
    was_running = watcher.was_running
    watcher.tick()
    for id in 0..4 {
      if watcher.is_running(id) == was_running[id] { continue }
      if was_running[id] { shortest = min(shortest, second - started_at[id]) }
      started_at[id] = second
    }
  }

  if watcher.plant.least_run_time == 0 {
    expect shortest < 300
  } else {
    expect shortest == 600 and watcher.delayed_releases >= 1
  }
}
