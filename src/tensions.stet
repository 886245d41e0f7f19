// The tension of each of the six strings, or a change in it, in pounds and from the lowest string.
import ./allowances { flex_divisor }
import ./budget { StringIndex }

pub data Tensions { pounds: [F64; 6] }
pub Tensions is vector

pub fn Tensions.of(pounds: fn(StringIndex) -> F64) -> Tensions {
  Tensions { pounds: per_string(pounds) }
}

// The strings that aren't among these get 0.
pub fn Tensions.of_some(these: [StringIndex], pounds: fn(StringIndex) -> F64) -> Tensions {
  Tensions.of(string => if these.has(string) { pounds(string) } else { 0.0 })
}

pub const strings: [StringIndex; 6] = [0, 1, 2, 3, 4, 5]

pub fn per_string<T: Owned>(f: fn(StringIndex) -> T) -> [T; 6] {
  [f(0), f(1), f(2), f(3), f(4), f(5)]
}

// Guitarists call the lowest string the sixth.
pub fn string_number(string: StringIndex) -> Int { 6 - string }

pub fn Tensions.total(self) -> F64 { @pounds.sum() }

// The most that the neck's flex can move each string, when the others change by this much.
pub fn Tensions.flex_from_others(self) -> Tensions {
  (Tensions.of(_ => @total()) - self) / F64(flex_divisor)
}
