// Moves values between D-Bus messages, in which every value is aligned from the start of the
// message.

pub module

import ./src/values
import ./src/wire

pub type Order = wire.Order
pub type Problem = wire.Problem
pub type Values = values.Values
