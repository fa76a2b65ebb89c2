// The API speaks of kilowatts and litres, to three places. The planning code counts in their
// thousandths, watts and millilitres, so that its sums are exact.

pub type Thousandths = Decimal(3)

pub type Kilowatts = Thousandths where 0 <= it <= 10_000
pub type Watts = Int where 0 <= it <= 10_000_000

pub type Litres = Thousandths where 0 <= it <= 10_000_000
pub type Millilitres = Int where 0 <= it <= 10_000_000_000

pub type Name = Text where 1 <= it.char_count() <= 80
