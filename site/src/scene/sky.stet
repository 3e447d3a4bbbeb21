// The sky, which follows the hour and the weather.
import ../rules/timetable { closing_minute }
import ../rules/weather { Weather }

type Color = (Int, Int, Int)

data Light { minute: Int, overhead: Color, horizon: Color }

const lights: List<Light> = [
  Light { minute: 0, overhead: (137, 180, 216), horizon: (255, 214, 164) },
  Light { minute: 150, overhead: (120, 184, 228), horizon: (222, 240, 240) },
  Light { minute: 630, overhead: (112, 176, 226), horizon: (232, 240, 228) },
  Light { minute: 780, overhead: (118, 128, 190), horizon: (255, 178, 116) },
  Light { minute: 870, overhead: (44, 48, 104), horizon: (196, 104, 112) },
  Light { minute: closing_minute, overhead: (14, 20, 52), horizon: (48, 52, 104) },
]

const dusk_minute = 740
const sunset_minute = 860

// How much night is mixed into the land's colors, as a percentage.
pub fn darkness(minute: Int) -> Int { ((minute - dusk_minute) / 3).clamp(0, 60) }

fn light_at(minute: Int) -> Light {
  next = lights.find_where(light => light.minute > minute) else return lights[lights.size - 1]
  (from, to) = (lights[next - 1], lights[next])
  percent = (minute - from.minute) * 100 / (to.minute - from.minute)
  Light {
    minute,
    overhead: blend(from.overhead, to.overhead, percent),
    horizon: blend(from.horizon, to.horizon, percent),
  }
}

fn blend(from: Color, to: Color, percent: Int) -> Color {
  (
    from.0 + (to.0 - from.0) * percent / 100,
    from.1 + (to.1 - from.1) * percent / 100,
    from.2 + (to.2 - from.2) * percent / 100,
  )
}

pub view Sky(minute: Int, weather: Weather) {
  live light = light_at(minute)

  <defs>
    <linearGradient id="sky" x2="0" y2="1">
      <Stop offset={0} color={@light.overhead}/>
      <Stop offset={1} color={@light.horizon}/>
    </linearGradient>
  </defs>
  <rect width="800" height="400" fill="url(#sky)"/>
  <g class="stars" opacity={F64(minute - sunset_minute + 30).clamp(0.0, 90.0) / 90.0}>
    for i in 0..40 {
      <circle cx={i * 97 % 790} cy={i * i * 37 % 251} r={1.0 + F64(i % 3) / 4.0}/>
    }
  </g>
  if weather == :rain {
    <rect class="overcast" width="800" height="400"/>
  } else {
    <Sun minute={minute} is_hot={weather == :heat}/>
  }
  if weather != :heat {
    <g class="clouds">
      <path d="M40 112a20 20 0 0 1 26-20a28 28 0 0 1 52-4a20 20 0 0 1 30 24z"/>
      <path d="M250 62a15 15 0 0 1 20-14a22 22 0 0 1 41-2a14 14 0 0 1 22 16z"/>
      <path d="M130 226a12 12 0 0 1 16-11a17 17 0 0 1 32-1a11 11 0 0 1 17 12z"/>
    </g>
  }
  <path
    class="gulls"
    d="M196 150q6-7 11 0q5-7 11 0M228 132q5-6 9 0q4-6 9 0M70 268q4-5 8 0q4-5 8 0"
  />
}

view Stop(offset: Int, color: Color) {
  <stop offset={offset} stop-color="rgb({color.0} {color.1} {color.2})"/>
}

// The sun comes up from behind the hill, and sets in the sea.
view Sun(minute: Int, is_hot: Bool) {
  live progress = F64(minute) / F64(sunset_minute)
  live x = 350.0 - 310.0 * @progress
  live y = 50.0 + 800.0 * (@progress - 0.35).powi(2)

  <g class="sun" transform="translate({@x} {@y})">
    <circle r={if is_hot { 70 } else { 42 }} opacity="0.3"/>
    <circle r={if is_hot { 32 } else { 25 }}/>
  </g>
}

pub view Rain() {
  <g class="rain">
    for i in 0..70 {
      <path d="M{i * 131 % 900} {i * 83 % 280 - 280}l-4 14m0 266l-4 14m0 266l-4 14"/>
    }
  </g>
}
