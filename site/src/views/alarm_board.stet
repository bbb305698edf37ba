// The standing alarms of every bay, and the banner that stays in sight while any of them rings.
import browser
import icons { Icon }
import ../alarms/alarm { Alarm }
import ../clock
import ../desk/changes
import ../desk/desk

// The pixels that are left between the banner and a control.
const gap = 16.0

live standing = desk.board.alarms()

pub view AlarmBanner() {
  live ringing = @standing.filter(one => one.is_ringing())
  live titles = @ringing.map(one => one.title()).join(". ")

  task uncover_focus {
    run while not @ringing.is_empty()
    restart on @titles

    await next_draw()
    scroll_focus_clear()
  }

  <div id="banner" class="banner" class.sr-only={@ringing.is_empty()} role="alert">
    if not @ringing.is_empty() {
      <Icon name={icons.bell_ring}/>
      <p>
        <b>"{@ringing.size.with_noun("alarm is", "alarms are")} ringing. "</b>
        "{@titles}."
      </p>
      <button class="small" aria-label="Show alarms" on.click={Window.scroll_to("alarms")}>
        "Show"
      </button>
    }
  </div>
}

// The scroll padding keeps a control clear of the banner as it gets the focus. This is for one that
// already has it when the banner appears or grows, which covers nothing at the top of the page.
fn scroll_focus_clear() {
  if window.scroll_y == 0.0 { return }
  focused =
    document.query_selector(":is(button, input, select):focus:not(.top *, dialog *)") else return
  banner = document.get_element_by_id("banner") else return
  (box, cover) = (focused.get_bounding_client_rect(), banner.get_bounding_client_rect())
  if box.bottom > cover.top and box.top < cover.bottom {
    window.scroll_by(0.0, box.top - cover.bottom - gap)
  }
}

pub view AlarmBoard() {
  <section id="alarms" class="panel alarm-board">
    <header>
      <h2>"Alarms"</h2>
      if @standing.is_empty() { <p class="muted">"No bay has an alarm."</p> }
    </header>
    if not @standing.is_empty() {
      <ol>
        for one in @standing key one.title() { <AlarmRow shown={one}/> }
      </ol>
    }
  </section>
}

view AlarmRow(shown: Alarm) {
  <li class="alarm" class.ringing={shown.is_ringing()} tabindex="-1">
    <Bell is_ringing={shown.is_ringing()}/>
    <p class="about">
      <b>{shown.title()}</b>
      <span>"Raised {clock.stamp(shown.raised)}"</span>
      if shown.worst is some(worst) { <span>"Worst {worst} °C"</span> }
      <span class="state">
        if shown.quiet is some(quiet) {
          "Quiet until {clock.end_stamp(quiet.until())}"
        } else {
          "Ringing"
        }
      </span>
    </p>
    if shown.is_ringing() {
      <button
        aria-label="Acknowledge {shown.title()}"
        disabled={desk.week.is_over()}
        on.click={changes.acknowledge(shown)}
      >
        "Acknowledge"
      </button>
    }
  </li>
}

pub view Bell(is_ringing: Bool) {
  <Icon name={if is_ringing { icons.bell_ring } else { icons.bell_off }}/>
}
