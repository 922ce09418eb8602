# sweeps
A Stet package that turns a cash pool's end-of-day balances into sweep instructions.
