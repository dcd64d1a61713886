// Rescales sensor readings with mixed decimal exponents to one fixed point, and keeps exact totals.
