// Finds how much water a reservoir can promise each year.

pub module

// A panic would abort the planners' program, so each bad number has to become a Refusal.
must not panic

import ./src/balance
import ./src/demand
import ./src/evaporation
import ./src/record
import ./src/refusal

pub type Inflow = record.Inflow
pub type Refusal = refusal.Refusal
