// The week's forecast, which doubles as a slider for the clock.
import icons { Icon }
import ../clock { Day }
import ../desk/desk
import ../desk/player
import ../world/weather

table forecast_icon(day: Day) -> icons.Drawing {
  :monday    => icons.cloud_sun
  :tuesday   => icons.snowflake
  :wednesday => icons.cloud_rain
  :thursday  => icons.wind
  :friday    => icons.sun
  :saturday  => icons.thermometer_sun
  :sunday    => icons.cloud_fog
}

fn percent_of_week(minutes: Int) -> F64 { 100.0 * F64(minutes) / F64(clock.last_minute) }

pub view Timeline() {
  live now = desk.week.now

  <div class="timeline">
    <div class="gone" style.width="{percent_of_week(@now)}%"></div>
    <ol>
      for day in Day.all {
        <li class.today={day == clock.day_of(@now)}>
          <Icon name={forecast_icon(day)}/><b>{day.short}</b><span>{weather.headline(day)}</span>
        </li>
      }
    </ol>
    // A mark is placed by its end, so one that's widened to be seen doesn't pass the clock.
    for i, spell in desk.week.spells_so_far() key i {
      <div
        class="mark"
        style.right="{percent_of_week(clock.last_minute - spell.until)}%"
        style.width="{percent_of_week(spell.until - spell.alarm.raised)}%"
      >
        <span class="sr-only">
          "{spell.alarm.title()}, {clock.stamp(spell.alarm.raised)} to {clock.stamp(spell.until)}"
        </span>
      </div>
    }
    <input
      type="range"
      aria-label="Time in the week"
      aria-valuetext={clock.stamp(@now)}
      min="0"
      max={clock.last_minute}
      value={@now}
      on.input={player.go_to(value)}
    />
  </div>
}
