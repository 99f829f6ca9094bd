// Money is counted in whole cents.

// Just under ten million, which no child's bill comes near.
pub const max_cents = 999_999_999

pub type Cents = Int where 0 <= it <= max_cents
