// Exact amounts of money. Riyals and rupees are different types, so they can't be mixed up.
//
// The upper bounds are there to keep an amount times a rate within 64 bits. They are far above any
// provider's limits.

pub const max_amount = 10_000_000

// Qatari riyals, to the dirham.
pub type Riyals = Decimal(2)

// Nepalese rupees, to the paisa.
pub type Rupees = Decimal(2)

// The whole riyals that the worker hands over for one transfer, including the provider's fee.
pub type Amount = Int where 1 <= it <= max_amount

// The whole riyals that an amount has to be a multiple of.
pub type AmountStep = Int where 1 <= it <= 1000

// How many equal transfers the money is split over.
pub type TransferCount = Int where 1 <= it <= 10

pub type Fee = Riyals where 0 <= it <= 10_000_000
pub type Percent = Decimal(2) where 0 <= it < 100

// The rupees that one riyal buys.
pub type Rate = Decimal(6) where 0 < it <= 1000

pub type Cost = Rupees where 0 <= it <= 10_000_000_000
pub type Sum = Rupees where 0 < it <= 10_000_000_000
