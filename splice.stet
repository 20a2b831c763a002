// Moves values between D-Bus messages, in which every value is aligned from the start of the
// message.

pub module

import ./src/wire

pub type Problem = wire.Problem
