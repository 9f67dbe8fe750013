// Balances a reservoir's water for one month.

import ./units { Volume }

// Where one month's water went, in cubic metres.
pub data Balance {
  // The storage as the month began.
  start: Int,
  inflow: Int,
  // What was asked for. The month is short if the supply is less.
  demand: Int,
  supply: Int,
  evaporation: Int,
  spill: Int,
  // The storage as the month ended.
  end: Int,
}

// What a trace holds before it's filled.
pub const blank_balance = Balance {
  start: 0,
  inflow: 0,
  demand: 0,
  supply: 0,
  evaporation: 0,
  spill: 0,
  end: 0,
}

pub fn Balance.is_short(self) -> Bool { @supply < @demand }

// Whether no water appears or vanishes, and the storage stays within the reservoir.
pub spec fn Balance.is_sound(self, capacity: Int) -> Bool {
  @start + @inflow == @supply + @evaporation + @spill + @end
    and 0 <= @start <= capacity
    and 0 <= @end <= capacity
    and 0 <= @supply <= @demand
    and @evaporation >= 0
    and @spill >= 0
}

// Whether a shortage comes only with an empty reservoir, and a spill only with a full one.
pub spec fn Balance.wastes_nothing(self, capacity: Int) -> Bool {
  (@supply == @demand or (@end == 0 and @spill == 0)) and (@spill == 0 or @end == capacity)
}

// Evaporation takes its `loss` first, the demand is met from what's left, and what doesn't fit
// spills. Nothing is held back for later months, since restrictions are the planners' to decide.
pub fn balance(
  capacity: Volume,
  start: Volume,
  inflow: Volume,
  loss: Volume,
  demand: Volume,
) -> Balance {
  require start <= capacity
  claim result.start == start and result.inflow == inflow and result.demand == demand
  claim result.is_sound(capacity) and result.wastes_nothing(capacity)
  claim result.evaporation == min(loss, start + inflow)

  water = start + inflow
  evaporation = min(loss, water)
  supply = min(demand, water - evaporation)
  left = water - evaporation - supply
  end = min(left, capacity)
  Balance { start, inflow, demand, supply, evaporation, spill: left - end, end }
}
