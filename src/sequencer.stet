// Moves the chillers toward a chosen lineup, without leaving the building short on the way.
import ./chiller { Chiller, Order }
import ./equipment { ChillerId, Lineup, chiller_count, model_of }

pub type Sequencer { pub readonly chillers: [Chiller; chiller_count] }
  claim every id in 0..chiller_count { @chillers[id].model == model_of(id) }

pub fn Sequencer.new() -> Sequencer {
  Sequencer {
    chillers: [
      Chiller(model_of(0)),
      Chiller(model_of(1)),
      Chiller(model_of(2)),
      Chiller(model_of(3)),
    ],
  }
}

// The chillers that are running or could start now.
pub fn Sequencer.available(self) -> Lineup { Lineup.of(id => @chillers[id].is_available()) }

pub fn Sequencer.carrying(self) -> Lineup { Lineup.of(id => @chillers[id].stage is :carrying) }

// Lets one second pass.
pub fn Sequencer.tick(edit self, lineup: Lineup, heat: Int) {
  needed = Lineup.of(id => @is_needed(id, lineup, heat))
  for id in 0..chiller_count {
    order: Order = if needed.has(id) { :run } else { :stop }
    @chillers[id].tick(order)
  }
}

fn Sequencer.is_needed(self, id: ChillerId, lineup: Lineup, heat: Int) -> Bool {
  if @chillers[id].is_running() { return lineup.has(id) or not @has_taken_over(lineup, heat) }

  // While the building is short, a start is seen through. Otherwise a heat that wavered between two
  // lineups would keep either from ever starting.
  lineup.has(id) or (@chillers[id].is_starting() and @carrying().capacity() < heat)
}

fn Sequencer.has_taken_over(self, lineup: Lineup, heat: Int) -> Bool {
  @carrying().includes(lineup) and lineup.capacity() >= heat
}
