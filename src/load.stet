// The whole numbers that the budget counts in, and their conversions to and from pounds.

// A tension in millionths of a pound.
pub type Load = Int where 0 <= it <= 1_000_000_000_000_000_000

const per_pound = 1e6

pub fn pounds(load: Load) -> F64 { F64(load) / per_pound }

pub fn round_down(pounds: F64) -> Load {
  require 0.0 <= pounds <= 2e8
  claim is_just_under(result, pounds)

  to_load((pounds * per_pound).floor())
}

pub fn round_up(pounds: F64) -> Load {
  require 0.0 <= pounds <= 2e8
  claim is_just_over(result, pounds)

  to_load((pounds * per_pound).ceil())
}

fn to_load(millionths: F64) -> Load {
  Load.of(millionths.to_int() else panic("a tension is finite")) else panic("a tension fits a Load")
}

// Whether a load is this many pounds, rounded down or up by two millionths at most.
pub spec fn is_just_under(load: Load, pounds: F64) -> Bool {
  pounds * 1e6 - 2.0 <= F64(load) <= pounds * 1e6
}

pub spec fn is_just_over(load: Load, pounds: F64) -> Bool {
  pounds * 1e6 <= F64(load) <= pounds * 1e6 + 2.0
}
