// The rules compare exact numbers, so that what the page shows is just what they judged.

pub type Tenths = Decimal(1)
pub type Percent = Int where 0 <= it <= 100

pub fn tenths(value: F64) -> Tenths {
  Tenths.units((value * 10.0).round().to_int() else panic("a measurement isn't a number"))
}

expect tenths(21.46) == 21.5 and tenths(-0.04) == 0.0
