import test_tabs { open_tab, wait }
import ../helpers { slide_to, start_override, text_of, time_shown }

with test_tabs

test "a length that makes no sense is refused, and a usual one puts it right" {
  tab = open_tab("/")
  tab.click("Override heat")
  for typed in ["", "0", "-5", "1441", "1.5", "soon"] {
    tab.type("Minutes", typed)
    expect tab.is_disabled("Start override")
    expect text_of(tab, ".ending") == "Enter a whole number of minutes, from 1 to 1440."
  }

  tab.click("3 h")
  expect tab.value("Minutes") == "180"
  expect text_of(tab, ".ending") == "It starts now, at Mon 11:00, and ends at Mon 14:00."
}

test "the clock waits for the form, and a form that's abandoned changes nothing" {
  tab = open_tab("/")
  tab.click("+1 h")
  tab.click("Play")
  tab.click("Override mist")
  tab.type("Minutes", "7")
  wait(5s)
  tab.press("escape")
  wait(1050ms)
  expect time_shown(tab) == "Monday 13:00" and text_of(tab, ".override") == ""
  tab.click("Override heat")
  expect tab.value("Minutes") == "60"
}

test "an override that would outlast the week ends with it" {
  tab = open_tab("/")
  slide_to(tab, :sunday, 23, 50)
  start_override(tab, "heat", 100, 60)
  expect text_of(tab, ".override span") == "Override: 100%, 9 min left"
  tab.click("+1 h")
  expect text_of(tab, ".override span") == "" and tab.is_disabled("Override heat")
}
