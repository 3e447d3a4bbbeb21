// The sum that the operator did for one trip.
import ../rules/balance { bucket_kg }
import ../rules/riders { total_kg }
import ../rules/timetable { clock_time }
import ../rules/trips { Trip }
import ../session
import ../words { buckets, kilograms }

pub view Weighbridge() {
  <section class="weighbridge">
    if session.today.trips.last() is some(trip) {
      <Scales title="Latest trip" trip={trip}/>
    } else if session.rehearsal.trips.first() is some(trip) {
      <Scales title="First trip" trip={trip}/>
    } else {
      <p class="muted">"With this timetable, no car will move today."</p>
    }
  </section>
}

view Scales(title: Str, trip: Trip) {
  live down_kg = total_kg(trip.down)
  live up_kg = trip.up_kg()

  // The descending car is never the lighter, so it sets the scale.
  live full_kg = @down_kg + trip.poured * bucket_kg

  <div class="caption">
    <h3>"{title}, {clock_time(trip.departure.minute)}"</h3>
    <small>"The car going down has to be {kilograms(trip.margin_kg)} the heavier."</small>
  </div>
  <div class="beam">
    <span>"Down"</span>
    <div class="pan">
      <Weight class="down" kg={@down_kg} full_kg={@full_kg}/>
      <Weight class="water" kg={trip.poured * bucket_kg} full_kg={@full_kg}/>
    </div>
    <p>"{kilograms(@down_kg)} + {buckets(trip.poured)}"</p>
    <span>"Up"</span>
    <div class="pan">
      <Weight class="up" kg={@up_kg} full_kg={@full_kg}/>
      <Weight class="water" kg={trip.returned * bucket_kg} full_kg={@full_kg}/>
      <Weight class="margin" kg={trip.margin_kg} full_kg={@full_kg}/>
    </div>
    <p>
      "{kilograms(@up_kg)} + "
      if trip.returned > 0 { "{buckets(trip.returned)} + " }
      "margin"
    </p>
  </div>
}

view Weight(kg: Int, full_kg: Int, ...div) {
  <div style.width="{(F64(kg) * 100.0 / F64(full_kg)).round_to(1)}%" ...></div>
}
