// The tension of each of the six strings, or a change in it, in pounds and from the lowest string.
import arrays
import ./budget { StringIndex }

pub data Tensions { pounds: [F64; 6] }
pub Tensions is vector

pub fn Tensions.of(pounds: fn(StringIndex) -> F64) -> Tensions {
  Tensions { pounds: arrays.map(strings, string => pounds(string)) }
}

pub const strings: [StringIndex; 6] = [0, 1, 2, 3, 4, 5]

// Guitarists call the lowest string the sixth.
pub fn string_number(string: StringIndex) -> Int { 6 - string }

pub fn Tensions.total(self) -> F64 { @pounds.sum() }
