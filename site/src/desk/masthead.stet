// The bar along the top: the date, the till and the controls that run the day.
import icons { Icon }
import ../rules/timetable { clock_time }
import ../rules/weather { Weather }
import ../session { Speed }
import ../words { dollars }

pub view Masthead(on.help) {
  <header>
    <h1>"Downhill Pays for Uphill"</h1>
    <p class="almanac">
      <span class="date">"Day {session.current.day_number}"</span>
      <span class="weather">
        <WeatherIcon weather={session.town.weather}/>{session.town.weather.label}
      </span>
      <span class="time">{clock_time(session.this_minute)}</span>
      <strong class="cash" class.danger={session.cash < 0}>{dollars(session.cash)}</strong>
    </p>
    <div class="controls">
      <div class="segmented" role="group" aria-label="Speed">
        for speed in Speed.all {
          <button aria-pressed={session.speed == speed} on.click={session.set_speed(speed)}>
            "{speed.times}×"
          </button>
        }
      </div>
      <button class="primary play" on.click={session.play_or_pause()}>
        if session.is_playing {
          <Icon name={icons.pause}/>
          "Pause"
        } else {
          <Icon name={icons.play}/>
          if session.has_opened { "Resume" } else { "Open the line" }
        }
      </button>
      <button aria-label="Skip to evening" on.click={session.skip_to_evening()}>
        <Icon name={icons.skip_forward}/>
        <span class="wide-only">"Skip to evening"</span>
      </button>
      <button
        class="ghost icon"
        aria-label="How to play"
        data-tip="How to play"
        on.click={on.help()}
      >
        <Icon name={icons.circle_help}/>
      </button>
    </div>
  </header>
}

pub view WeatherIcon(weather: Weather) {
  match weather {
    :fair => <Icon name={icons.cloud_sun}/>
    :rain => <Icon name={icons.cloud_rain}/>
    :heat => <Icon name={icons.sun}/>
  }
}
