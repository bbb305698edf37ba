import test_tabs { BoundingBox, BrowserTab, css, open_tab, wait }
import ../helpers { chosen_bay, enter_limits, next_pause, slide_to, text_of, time_shown }

with test_tabs

fn board_text(tab: BrowserTab) -> Text { text_of(tab, ".alarm .about > *") }

test "the frost rings again each time that it's 3 °C worse, and Next alert stops there too" {
  set_time_limit(120s)
  tab = open_tab("/")
  tab.type("Speed", "4 h/s")
  tab.click("Jam a vent before the frost")
  cold = "Seedlings: too cold | Raised Mon 21:22"
  expect next_pause(tab) == "Monday 21:22, Seedlings"
  expect board_text(tab) == "{cold} | Worst 15.5 °C | Ringing"
  expect text_of(tab, ".banner p") == "1 alarm is ringing. Seedlings: too cold."

  tab.click("Acknowledge Seedlings: too cold")
  expect board_text(tab) == "{cold} | Worst 15.5 °C | Quiet until Tue 01:22"
  expect text_of(tab, ".banner p") == "" and text_of(tab, ".tab-seedlings .tab-alarm") == "Too cold"
  tab.click("Play")
  expect next_pause(tab) == "Monday 23:39, Seedlings"
  expect board_text(tab) == "{cold} | Worst 12.5 °C | Ringing"

  tab.click("Acknowledge Seedlings: too cold")
  tab.click("Next alert")
  expect time_shown(tab) == "Tuesday 02:26" and board_text(tab) == "{cold} | Worst 9.5 °C | Ringing"
  slide_to(tab, :tuesday, 8, 37)
  expect board_text(tab) == "{cold} | Worst 8.6 °C | Ringing"
  tab.click("+1 min")
  expect board_text(tab) == "" and tab.is_visible("No bay has an alarm.")
  expect text_of(tab, ".banner p, .tab-alarm") == ""
}

test "Play first pauses for a sensor, whose acknowledgment is saved and lasts 4 hours" {
  tab = open_tab("/")
  tab.click("Play")
  expect next_pause(tab) == "Monday 11:33, Tomatoes"
  sensor = "Tomatoes: sensor left out | Raised Mon 11:33"
  expect board_text(tab) == "{sensor} | Ringing"
  tab.click("Acknowledge Tomatoes: sensor left out")
  tab.reload()
  expect board_text(tab) == "{sensor} | Quiet until Mon 15:33"
  tab.click("Play")
  expect next_pause(tab) == "Monday 15:33, Tomatoes" and board_text(tab) == "{sensor} | Ringing"
}

test "a change of temperature doesn't make the sensor alarm ring early" {
  tab = open_tab("/")
  slide_to(tab, :monday, 16, 0)
  expect text_of(tab, ".tab-tomatoes .belief").starts_with("24.3 °C")
  tab.click("Acknowledge Tomatoes: sensor left out")
  slide_to(tab, :monday, 19, 59)
  expect text_of(tab, ".tab-tomatoes .belief").starts_with("18.3 °C")
  expect text_of(tab, ".alarm .state") == "Quiet until Mon 20:00"
  tab.click("+1 min")
  expect text_of(tab, ".alarm .state") == "Ringing"
}

test "a hot alarm that's no worse rings again after 4 hours, and gives its temperature" {
  set_time_limit(120s)
  tab = open_tab("/")
  slide_to(tab, :saturday, 12, 9)
  tab.click("Acknowledge Lettuce: too hot")
  tab.click("Play")
  expect next_pause(tab) == "Saturday 16:09, Lettuce"
  expect tab.texts(css(".journal td"))[..4] == [
    "Sat 16:09",
    "Lettuce",
    "Alert",
    "The hot alarm still stands after 4 h, and rings again, at 25.1 °C against a limit of 25 °C.",
  ]
}

test "the board puts ringing alarms first, and then the earliest, whichever bay is chosen" {
  set_time_limit(120s)
  tab = open_tab("/")
  tab.type("Speed", "4 h/s")
  tab.click("Fool the vote")
  expect next_pause(tab) == "Monday 14:55, Cucumbers"
  tab.click("Acknowledge Cucumbers: guessing")
  for time in ["18:55", "19:04", "19:08"] {
    tab.click("Play")
    expect next_pause(tab) == "Monday {time}, Cucumbers"
    tab.click(css(".tab-lettuce"))
  }

  guessing = "Cucumbers: guessing | Raised Mon 14:55"
  cold = "Cucumbers: too cold | Raised Mon 19:08 | Worst 15.0 °C | Ringing"
  sensors = [
    "Tomatoes: sensor left out | Raised Mon 11:33 | Ringing",
    "Cucumbers: sensor left out | Raised Mon 19:04 | Ringing",
  ]
  expect board_text(tab) == "{sensors[0]} | {guessing} | Ringing | {sensors[1]} | {cold}"
  expect text_of(tab, ".banner p")
    == "4 alarms are ringing. Tomatoes: sensor left out. Cucumbers: guessing. Cucumbers: sensor left out. Cucumbers: too cold."
  expect text_of(tab, ".tab-cucumbers .tab-alarm") == "Too cold | Guessing | Sensor left out"
  expect tab.count(css(".tab-alarm")) == 4
  tab.click("Acknowledge Cucumbers: guessing")
  expect board_text(tab) == "{sensors.join(" | ")} | {cold} | {guessing} | Quiet until Mon 23:08"
    and chosen_bay(tab) == "Lettuce"
}

test "Play pauses again where an alarm started, though it was acknowledged in that minute" {
  tab = open_tab("/")
  slide_to(tab, :thursday, 13, 11)
  tab.click("Acknowledge Lettuce: too hot")
  slide_to(tab, :thursday, 13, 0)
  tab.click("Play")
  expect next_pause(tab) == "Thursday 13:11, Lettuce"
}

test "another tab's acknowledgment counts from its own minute" {
  first = open_tab("/")
  slide_to(first, :thursday, 13, 0)
  first.click("+1 h")
  expect board_text(first).starts_with("Lettuce: too hot | Raised Thu 13:11 |")
  expect text_of(first, ".alarm .state") == "Ringing"
  open_tab("/").click("Acknowledge Lettuce: too hot")
  expect text_of(first, ".alarm .state") == "Quiet until Thu 18:00"
  slide_to(first, :thursday, 13, 59)
  expect text_of(first, ".alarm .state") == "Ringing"

  // This is in the past of the other, and asks nothing.
  first.click("Acknowledge Lettuce: too hot")
  first.click("+1 min")
  expect text_of(first, ".alarm .state") == "Quiet until Thu 17:59"
}

test "4 hours can end after the week does, and nothing is acknowledged in its last minute" {
  set_time_limit(120s)
  tab = open_tab("/")
  slide_to(tab, :sunday, 21, 0)
  tab.click("Freeze sensor A")
  tab.click("Freeze sensor B")
  slide_to(tab, :sunday, 23, 59)
  expect tab.is_disabled("Acknowledge Tomatoes: guessing")
  slide_to(tab, :sunday, 22, 30)
  tab.click("Acknowledge Tomatoes: guessing")
  expect text_of(tab, ".alarm .state") == "Quiet until 02:30 next Monday"
}

test "on a phone, the banner stays in sight at the foot of the page, and leads to the board" {
  tab = open_tab("/")
  tab.resize(360, 740)
  slide_to(tab, :thursday, 14, 0)
  tab.click("Next page")
  expect tab.bounding_box(css(".alarm")).y < 0.0
  expect 0.0 <= tab.bounding_box(css(".banner")).y < 250.0
  tab.click("Show alarms")
  wait(1s)
  expect tab.bounding_box(css(".banner")).y < tab.bounding_box(css(".alarm")).y < 500.0
  expect not tab.overflows_horizontally(css("html"))
}

fn is_on_screen(box: BoundingBox, height: Int) -> Bool {
  box.y >= -0.5 and box.y + box.height <= F64(height) + 0.5
}

test "on a short screen, the banner is in sight when Play turns to its bay, and leads to the alarm" {
  set_time_limit(120s)
  (width, height) = each((740, 340), (568, 320), (1366, 560))
  tab = open_tab("/")
  tab.resize(width, height)
  slide_to(tab, :thursday, 12, 30)
  tab.click("Play")
  tab.hover("Jam vent")
  tab.scroll_by("Jam vent", 0.0, 100.0)
  expect next_pause(tab) == "Thursday 13:11, Lettuce"
  banner = tab.bounding_box(css(".banner"))
  expect is_on_screen(banner, height) and banner.height <= F64(height) / 4.0
  expect text_of(tab, ".banner p") == "1 alarm is ringing. Lettuce: too hot."
  expect not is_on_screen(tab.bounding_box(css(".clock")), height)

  tab.click("Show alarms")
  wait(1s)
  row = tab.bounding_box(css(".alarm"))
  expect is_on_screen(row, height) and not row.overlaps(tab.bounding_box(css(".banner")))
  tab.click("Acknowledge Lettuce: too hot")
  expect text_of(tab, ".banner p") == "" and tab.bounding_box(css(".banner")).height <= 1.0
}

// The least screen, those on either side of the height at which the header sticks, and others.
const screens = [
  (568, 320), (740, 340), (1366, 575), (568, 576), (700, 576), (360, 740), (1366, 768),
]

// The banner comes last in the header, whose other controls are above it.
fn expect_banner_and_focus_in_sight(tab: BrowserTab, height: Int) {
  boxes = tab.bounding_boxes(css(".banner, :is(button, input, select):focus:not(.top *), dialog"))
  banner = boxes[0]
  expect is_on_screen(banner, height) and banner.height <= F64(height) / 4.0
  for control in boxes[1..] {
    expect is_on_screen(control, height) and not control.overlaps(banner)
  }
}

test "on any screen, many alarms' banner is in sight and clear of the focus, wherever that goes" {
  set_time_limit(240s)
  (width, height) = screens[each(0..screens.size)]
  tab = open_tab("/")
  tab.resize(width, height)
  for bay in [".tab-seedlings", ".tab-cucumbers", ".tab-lettuce"] {
    tab.click(css(bay))
    enter_limits(tab, "40", "45")
  }

  tab.click("+1 h")
  expect text_of(tab, ".banner b") == "4 alarms are ringing."
  for key in ["tab", "shift+tab"] {
    for _ in 0..42 {
      tab.press(key)
      expect_banner_and_focus_in_sight(tab, height)
    }
  }

  for form in ["Override heat", "Change limits", "Start over"] {
    tab.click(form)
    wait(1s)
    expect_banner_and_focus_in_sight(tab, height)
    tab.press("escape")
  }
}

test "on any screen, a banner that appears doesn't cover a control that has the focus" {
  set_time_limit(240s)
  (width, height) = screens[each(0..screens.size)]
  tab = open_tab("/")
  tab.resize(width, height)
  tab.type("Speed", "10 min/s")
  tab.click("Play")
  tab.focus("Jam vent")

  // This puts it just where the banner will be.
  tab.scroll_by("Jam vent", 0.0, 100.0)
  header = tab.bounding_box(css(".timeline"))
  top = max(0.0, header.y + header.height + 12.0)
  tab.scroll_by("Jam vent", 0.0, tab.bounding_box("Jam vent").y - top - 2.0)
  expect tab.bounding_box("Jam vent").y.is_near(top + 2.0, 1.0) and text_of(tab, ".banner p") == ""

  expect next_pause(tab) == "Monday 11:33, Tomatoes"
  wait(1s)
  expect tab.is_focused("Jam vent")
  expect_banner_and_focus_in_sight(tab, height)
}
