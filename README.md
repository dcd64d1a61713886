# rescale

Rescales sensor readings with mixed decimal exponents to one fixed point, and keeps exact totals.
It's a Stet library that a Rust gateway calls.
