// The arithmetic of two cars on one cable. The cars weigh the same when they're empty, so only
// what they carry is compared.

pub const bucket_kg = 20

// The rule that every trip has to meet.
pub spec fn outweighs(down_kg: Int, up_kg: Int, margin_kg: Int) -> Bool {
  down_kg - up_kg >= margin_kg
}

// The fewest whole buckets that let the upper car go.
pub fn buckets_needed(down_kg: Int, up_kg: Int, margin_kg: Int) -> Int {
  claim result >= 0 and outweighs(down_kg + result * bucket_kg, up_kg, margin_kg)
  claim every fewer in 0..result { not outweighs(down_kg + fewer * bucket_kg, up_kg, margin_kg) }

  max(0, up_kg + margin_kg - down_kg).ceil_div(bucket_kg)
}

// The most whole buckets that the rising car could carry as well, and still be lifted.
pub fn buckets_to_spare(down_kg: Int, up_kg: Int, margin_kg: Int) -> Int {
  claim result >= 0
  claim result == 0 or outweighs(down_kg, up_kg + result * bucket_kg, margin_kg)
  claim not outweighs(down_kg, up_kg + (result + 1) * bucket_kg, margin_kg)

  max(0, down_kg - up_kg - margin_kg) / bucket_kg
}
