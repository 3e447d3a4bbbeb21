// The water at the top of the hill, counted in buckets from the start of a day.

pub type Reservoir {
  pub readonly capacity: Int,
  pub readonly level: Int,
  pub readonly at_dawn: Int,
  pub readonly from_spring: Int = 0,
  pub readonly spilled: Int = 0,
  pub readonly poured: Int = 0,
  pub readonly returned: Int = 0,
}
  claim 0 <= @level <= @capacity
  // No water comes from nowhere, and none goes missing.
  claim @level == @at_dawn + @from_spring - @spilled - @poured + @returned

pub fn Reservoir.new(capacity: Size, level: Size) -> Reservoir {
  claim result.capacity == capacity and result.level == min(level, capacity)
  claim result.at_dawn == result.level and result.is_untouched()

  at_dawn = min(level, capacity)
  Reservoir { capacity, level: at_dawn, at_dawn }
}

pub spec fn Reservoir.is_untouched(self) -> Bool {
  @from_spring == 0 and @spilled == 0 and @poured == 0 and @returned == 0
}

pub fn Reservoir.room(self) -> Int {
  claim @level + result == @capacity

  @capacity - @level
}

pub fn Reservoir.trickle(edit self, buckets: Size) {
  claim @level == min(old @level + buckets, @capacity)
  claim @from_spring == old @from_spring + buckets
  claim @poured == old @poured and @returned == old @returned
  claim @capacity == old @capacity and @at_dawn == old @at_dawn

  kept = min(buckets, @room())
  @level += kept
  @from_spring += buckets
  @spilled += buckets - kept
}

pub fn Reservoir.serve_trip(edit self, poured: Int, returned: Int) {
  proved require 0 <= poured <= @level and 0 <= returned <= @room()
  claim @poured == old @poured + poured and @returned == old @returned + returned
  claim @from_spring == old @from_spring and @spilled == old @spilled
  claim @capacity == old @capacity and @at_dawn == old @at_dawn

  @level += returned - poured
  @poured += poured
  @returned += returned
}
