// Rescales sensor readings with mixed decimal exponents to one fixed point, and keeps exact totals.

// A panic could cost the gateway its totals, so a release has to prove every sum and product.
must not panic

import ./reading
