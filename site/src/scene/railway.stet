// The line, its two stations and its two cars.
import ../rules/day { Day }
import ../rules/reservoir { Reservoir }
import ../rules/trips { Rig }
import ./figures { CargoFigure, Figure, Queue }
import ./layout { Car, Pose, foot, on_track, pose, slope, top, trip_under_way }

// The rails run on below the lower platform, for the tank that hangs under a car.
const rail_start = -0.3

pub view Railway(day: Day, clock: F64, hour: Int) {
  live waiting = day.cargo_waiting(hour)

  <Platforms/>
  <Waterworks water={day.water}/>
  for car in Car.all { <path class="track-bed" d={rail(car, from: rail_start)}/> }
  for car in Car.all { <path class="sleepers" d={rail(car, from: rail_start)}/> }
  for car in Car.all { <path class="rail" d={rail(car, from: rail_start)}/> }
  <Pulley turn={pose(:red, day, clock).height}/>
  for car in [Car.green, Car.red] {
    <Carriage car={car} rig={day.rig} pose={pose(car, day, clock)}/>
  }
  <Queue class="top-queue" riders={day.top} step={13} transform="translate(600 {top.y})"/>

  // A load takes the front of the platform, and the queue closes up behind it.
  if @waiting is some(cargo) {
    <CargoFigure class="waiting" cargo={cargo} transform="translate(163 {foot.y})"/>
  }
  <Queue
    class="foot-queue"
    riders={day.foot}
    step={if @waiting is none { -12 } else { -9 }}
    transform="translate({if @waiting is none { 172 } else { 135 }} {foot.y})"
  />
  if trip_under_way(day, clock) is some(trip) and trip.poured + trip.returned > 0 {
    <text class="callout buckets" x={top.x + 30.0} y="250">
      if trip.poured > 0 { "{trip.poured} poured" } else { "{trip.returned} returned" }
    </text>
  }
}

fn rail(car: Car, from: F64) -> Text {
  points = List.filled_by(41, i => on_track(car, from + (1.0 - from) * F64(i) / 40.0).text())
  "M" + points.join("L")
}

view Platforms() {
  <path class="rock" d="M0 455H184V520H0z"/>
  <path
    class="rock-shade"
    d="M0 455H184v6H0zM22 520v-24a18 18 0 0 1 36 0v24zm52 0v-24a18 18 0 0 1 36 0v24zm52 0v-24a18 18 0 0 1 36 0v24z"
  />
  <Sign x={92} y={474} name="HARBOR"/>
  <path class="rock" d="M572 215H800v8H572z"/>
  <path class="timber" d="M728 215v-40h2v40zm58 0v-40h2v40z"/>
  <Sign x={758} y={183} name="HILLTOP"/>
}

view Sign(x: Int, y: Int, name: Str) {
  <rect class="plaque" x={x - 38} y={y - 12} width="76" height="16" rx="3"/>
  <text class="sign" x={x} y={y}>{name}</text>
}

view Pulley(turn: F64) {
  <g class="pulley" transform="translate({top.x + 10.0} {top.y - 4.0}) rotate({turn * 1440.0})">
    <circle r="10"/>
    <path d="M-10 0h20M0-10v20M-7-7l14 14M-7 7l14-14"/>
  </g>
}

// The reservoir is drawn in section, and its area grows with what it holds.
view Waterworks(water: Reservoir) {
  live width = 28.0 + F64(water.capacity).sqrt() * 2.4
  live height = 24.0 + F64(water.capacity).sqrt() * 1.5
  live depth = @height * F64(water.level) / F64(water.capacity)

  <g transform="translate(540 162)">
    <path class="rock-shade" d="M{@width + 2.0} 4V{-@height - 16.0}l9-7l9 10l7 {@height + 17.0}z"/>
    <rect class="rock" x="-5" y={-@height} width={@width + 10.0} height={@height + 6.0} rx="2"/>
    <rect class="slate" y={-@height} width={@width} height={@height}/>
    <rect class="water stored" y={-@depth} width={@width} height={@depth}/>
    <path class="trickle" d="M{@width + 4.0} {-@height - 13.0}q-12 0-12 13V{-@depth}"/>
    <text class="gauge" x={@width / 2.0 - 3.0} y={6.0 - @height / 2.0}>"{water.level}"</text>
    <path class="pipe" d="M12 6v8"/>
  </g>
}

// A car's cabin is level, and its tank fills the wedge between the floor and the rails. It's drawn
// leftward from the uphill end of its floor.
view Carriage(car: Car, rig: Rig, pose: Pose) {
  live length = 52.0 + F64(rig.places) * 1.6
  live drop = @length * slope
  live filled = (pose.buckets / F64(rig.tank)).sqrt()
  live spacing = (@length - 16.0) / F64(max(pose.riders.size, 1))

  <path class="cable" d={rail(car, from: pose.height)}/>
  <g class="car {car.name}" transform="translate({on_track(car, pose.height).text()})">
    <path class="tank" d="M0 0H{-@length}v{@drop}z"/>
    <path class="water" d="M{-@length} {@drop}v{-@drop * @filled}h{@length * @filled}z"/>
    if pose.is_filling { <path class="stream" d="M{9.0 - @length} 0V{@drop - 9.0}"/> }
    <path class="frame" d="M0 0H{-@length}v{@drop}z"/>
    for share in [0.2, 0.86] key share.to_fixed(2) {
      <circle class="wheel" cx={-@length * share} cy={@drop * share - 1.0} r="4.5"/>
    }
    <rect class="cabin" x={-@length} y="-32" width={@length} height="32"/>
    for place, rider in pose.riders key place {
      <Figure crowd={rider.crowd} transform="translate({-8.0 - (F64(place) + 0.5) * @spacing} -4)"/>
    }
    for post in 0..=3 {
      <rect
        class="livery"
        x={-3.0 - (@length - 3.0) * F64(post) / 3.0}
        y="-32"
        width="3"
        height="32"
      />
    }
    <rect class="livery" x={-@length} y="-8" width={@length} height="9"/>
    <path class="livery" d="M4-31l-7-6H{3.0 - @length}l-7 6z"/>
    if pose.cargo is some(cargo) {
      <CargoFigure cargo={cargo} transform="translate({-@length / 2.0} -2)"/>
    }
  </g>
}
