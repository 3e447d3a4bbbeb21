// The weather repeats every nine days, so that a plan can be rehearsed exactly.

// `spring` is in buckets an hour. `leisure` is the percentage of the usual pleasure-seekers who
// come out, and `patience` is added to everyone's limit, since nobody likes wet stairs.
pub table Weather | label: Str | spring: Size | leisure: Size | patience: Int {
  fair            | "Fair"     | 15           | 100           | 0
  rain            | "Rain"     | 30           | 50            | 5
  heat            | "Heat"     | 8            | 140           | 0
}

const pattern: List<Weather> = [:fair, :fair, :fair, :rain, :fair, :heat, :fair, :fair, :heat]

pub type DayNumber = Int where it >= 1

pub fn weather_on(day: DayNumber) -> Weather { pattern[(day - 1) % pattern.size] }

expect (weather_on(6), weather_on(9), weather_on(10)) == (:heat, :heat, :fair)
expect weather_on(1) == :fair and weather_on(4) == :rain and weather_on(13) == :rain
