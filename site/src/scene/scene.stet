// The picture of the hill, from back to front. Its colors are in site/scene.css.
import ../rules/day { Day }
import ../rules/town { Town }
import ./attractions { Attractions }
import ./figures { Stairs }
import ./hillside { Hillside, Sea }
import ./railway { Railway }
import ./sky { Rain, Sky }

// `clock` is in minutes since opening time, and `hour` is the one that it's in.
pub view Scene(town: Town, day: Day, clock: F64, hour: Int) {
  // The light changes only once a minute, since that restyles the whole picture.
  live minute = day.minute

  <svg
    class="scene"
    viewBox="0 0 800 560"
    role="img"
    aria-label="The hillside railway, between the harbor and the hilltop"
    style.--night="{sky.darkness(@minute)}%"
  >
    <Sky minute={@minute} weather={town.weather}/>
    <Hillside regulars={town.habits.total_regulars()}/>
    <Attractions built={town.built}/>
    <Stairs day={day} clock={clock}/>
    <Railway day={day} clock={clock} hour={hour}/>
    <Sea/>
    if town.weather == :rain { <Rain/> }
  </svg>
}
