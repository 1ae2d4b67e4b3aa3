// The numbers that people enter. The upper limits are far beyond any real budget, and are only
// there to keep the arithmetic in range.
import time

// Sums of money are whole units of the budget's one currency.
pub type Fee = Int where 0 <= it <= 1_000_000_000, "Enter a whole amount, up to a billion."

pub type Value = Int
  where 1 <= it <= 1_000_000_000_000, "Enter a whole amount, from 1 to a trillion."

pub type Quote = Int
  where 0 <= it <= 1_000_000_000_000, "Enter a whole amount, from 0 to a trillion."

pub type Tenths = Decimal(1)
pub type Hundredths = Decimal(2)
pub type Thousandths = Decimal(3)

pub type Length = Tenths where 0.1 <= it <= 2000, "Enter 0.1 to 2,000 cm."
pub type Weight = Hundredths where 0.01 <= it <= 20_000, "Enter 0.01 to 20,000 kg."
pub type Rate = Hundredths where 0 <= it <= 1_000_000, "Enter 0 to 1,000,000."
pub type Premium = Thousandths where 0 <= it <= 100, "Enter 0 to 100%."

pub type Percent = Int where 0 <= it <= 100, "Enter a whole number from 0 to 100."
pub type Days = Int where 0 <= it <= 3650, "Enter 0 to 3,650 days."
pub type Day = time.Date where 1900 <= it.year <= 2200, "Enter a date from 1900 to 2200."

pub type Name = Text where not it.is_blank(), "This can't be left blank."
