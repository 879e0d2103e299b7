// Lengths in a unit so small that converting and adding them loses nothing that could be printed.
import ./calls { Distance }
import ./vocabulary { Unit }

// Every unit is a whole number of ticks, so 100 links is exactly a chain.
const ticks_per_foot = 114_300
const grains_per_tick = 1_000_000_000
const grains_per_foot = ticks_per_foot * grains_per_tick

// A number of grains. One that's south or west is negative.
pub type Length = i128

pub const million_feet: Length = i128(grains_per_foot) * 1_000_000

table ticks_in(unit: Unit) -> Int {
  :inches                     => ticks_per_foot / 12
  :links                      => ticks_per_foot * 66 / 100
  :feet                       => ticks_per_foot
  :varas                      => ticks_per_foot * 25 / 9
  :yards                      => ticks_per_foot * 3
  :meters                     => ticks_per_foot * 10_000 / 3048
  :rods or :poles or :perches => ticks_per_foot * 33 / 2
  :chains                     => ticks_per_foot * 66
  :miles                      => ticks_per_foot * 5280
}

pub fn of_unit(unit: Unit) -> Length {
  claim match unit {
    :inches => result * 12 == grains_per_foot
    :links => result * 100 == 66 * grains_per_foot
    :feet => result == grains_per_foot
    :varas => result * 9 == 25 * grains_per_foot
    :yards => result == 3 * grains_per_foot
    :meters => result * 3048 == 10_000 * grains_per_foot
    :rods | :poles | :perches => result * 10 == 165 * grains_per_foot
    :chains => result == 66 * grains_per_foot
    :miles => result == 5280 * grains_per_foot
  }

  i128(ticks_in(unit)) * grains_per_tick
}

// This rounds down, which only an amount with more than nine places needs.
pub fn of(distance: Distance) -> Length {
  claim never panics

  var length = of_unit(distance.unit) * distance.amount.scaled
  for _ in 0..distance.amount.places { length /= 10 }
  length
}

pub fn in_feet(length: Length) -> F64 { F64(length) / F64(grains_per_foot) }

pub fn of_feet(feet: F64) -> Length {
  whole = feet.to_int() else panic("no file has enough courses to go that far")
  grains = (feet - F64(whole)) * F64(grains_per_foot)
  i128(whole) * grains_per_foot + (grains.to_int() else panic("it's less than a foot"))
}

// A length as it's printed, in hundredths of a foot. As an integer, it can't be -0.00.
pub data Rounded { hundredths: Int }

pub fn rounded(length: Length) -> Rounded {
  Rounded { hundredths: Int(length.div_round(grains_per_foot / 100, :half_up) else never) }
}

pub Rounded is Shown {
  fn text(self) -> Text {
    size = @hundredths.abs()
    "{if @hundredths < 0 { "-" } else { "" }}{size / 100}.{(size % 100).zero_pad(2)}"
  }
}
