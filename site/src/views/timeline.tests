import test_tabs { css, open_tab }
import ../helpers { slide_to, text_of }

with test_tabs

test "the timeline marks each alarm, up to the clock and never beyond" {
  set_time_limit(120s)
  tab = open_tab("/")
  sensors = "Tomatoes: sensor left out, Mon 11:33 to Mon 20:50 | Cucumbers: sensor left out, Wed 02:11 to Wed 16:59"
  thursday = "{sensors} | Lettuce: too hot, Thu 13:11 to Thu 15:50"
  slide_to(tab, :sunday, 0, 0)
  expect text_of(tab, ".mark")
    == "{thursday} | Lettuce: too hot, Sat 12:09 to Sat 16:42 | Lettuce: sensor left out, Sat 20:16 to Sun 00:00"
  slide_to(tab, :friday, 12, 0)
  expect text_of(tab, ".mark") == thursday and tab.is_visible("No bay has an alarm.")
  slide_to(tab, :thursday, 14, 0)
  expect text_of(tab, ".mark") == "{sensors} | Lettuce: too hot, Thu 13:11 to Thu 14:00"
  slide_to(tab, :thursday, 13, 10)
  expect text_of(tab, ".mark") == sensors
  slide_to(tab, :monday, 11, 32)
  expect tab.count(css(".mark")) == 0
}

test "a mark is drawn from where the clock was at the raising to where it is now" {
  tab = open_tab("/")
  slide_to(tab, :saturday, 12, 9)
  before = tab.bounding_box(css(".gone"))
  for hours in [12, 16] {
    slide_to(tab, :saturday, hours, 9)
    (mark, gone) = (tab.bounding_box(css(".mark:last-of-type")), tab.bounding_box(css(".gone")))
    expect (mark.x + mark.width).is_near(gone.x + gone.width, 0.1)
    expect mark.width.is_near(max(3.0, gone.width - before.width), 0.1)
  }
}
