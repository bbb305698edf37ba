// The week's forecast, which doubles as a slider for the clock.
import icons { Icon }
import ../clock { Day }
import ../desk
import ../world/weather

table forecast_icon(day: Day) -> icons.Drawing {
  :monday    => icons.cloud_sun
  :tuesday   => icons.snowflake
  :wednesday => icons.cloud_rain
  :thursday  => icons.wind
  :friday    => icons.sun
  :saturday  => icons.thermometer_sun
  :sunday    => icons.cloud_fog
}

pub view Timeline() {
  live now = desk.week.now

  <div class="timeline">
    <div class="gone" style.width="{100.0 * F64(@now) / F64(clock.last_minute)}%"></div>
    <ol>
      for day in Day.all {
        <li class.today={day == clock.day_of(@now)}>
          <Icon name={forecast_icon(day)}/><b>{day.short}</b><span>{weather.headline(day)}</span>
        </li>
      }
    </ol>
    <input
      type="range"
      aria-label="Time in the week"
      aria-valuetext={clock.stamp(@now)}
      min="0"
      max={clock.last_minute}
      value={@now}
      on.input={desk.go_to(value)}
    />
  </div>
}
