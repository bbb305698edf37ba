// The clock, and the buttons that move it.
import icons { Icon }
import ../clock
import ../desk/desk
import ../desk/player { Speed }

pub view Toolbar() {
  live is_over = desk.week.is_over()

  <div class="toolbar">
    <hgroup>
      <h1><Icon name={icons.sprout}/>"Greenhouse Climate Desk"</h1>
      <p>"Play a spring week, see why the controller acts, and meddle."</p>
    </hgroup>
    <p class="clock" role="timer">
      "{clock.day_of(desk.week.now).label} {clock.time_text(desk.week.now)}"
    </p>
    <div class="transport">
      <button class="primary play" disabled={@is_over} on.click={player.play_or_pause()}>
        if player.is_playing {
          <Icon name={icons.pause}/>"Pause"
        } else {
          <Icon name={icons.play}/>"Play"
        }
      </button>
      <select aria-label="Speed" value={player.speed} on.change={player.set_speed(value)}>
        for speed in Speed.all { <option value={speed.name}>{speed.label}</option> }
      </select>
      <button disabled={@is_over} on.click={player.skip(1)}>"+1 min"</button>
      <button disabled={@is_over} on.click={player.skip(clock.hour)}>"+1 h"</button>
      <button disabled={@is_over} on.click={player.go_to_next_alert()}>
        <Icon class="wide-only" name={icons.skip_forward}/>"Next alert"
      </button>
    </div>
  </div>
}
