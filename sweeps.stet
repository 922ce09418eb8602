// Turns a cash pool's end-of-day balances into sweep instructions.

pub module
