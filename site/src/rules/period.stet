// A stretch of the recording's clock, with both of its ends.
pub data Period { from: Int, to: Int }

pub fn Period.between(a: Int, b: Int) -> Period { Period { from: min(a, b), to: max(a, b) } }

pub fn Period.size(self) -> Int { @to - @from }

pub fn Period.overlaps(self, other: Period) -> Bool { @from <= other.to and other.from <= @to }

// How far through the period a time is, where its ends are 0 and 1.
pub fn Period.share_at(self, time: Int) -> F64 { F64(time - @from) / F64(@size()) }

pub fn Period.time_at(self, share: F64) -> Int {
  @from + (share * F64(@size())).round().to_int_clamped()
}
