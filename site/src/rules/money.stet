// Sums of money are whole numbers of cents, so they add up exactly.

pub type Cents = Int

pub const dollar = 100

// The limit on a deal or a quota. Even within it, some products in a payout are too large for an
// Int, so plan.stet splits those up or works them out in an i128.
pub const max_amount = 1_000_000_000 * dollar

pub type Quota = Cents where 1 <= it <= max_amount

pub const max_target_pay = 250_000 * dollar

// A rep's target pay for one quarter.
pub type TargetPay = Cents where 1 <= it <= max_target_pay

// A refund is a deal with a negative amount.
pub type Amount = Cents where -max_amount <= it <= max_amount
