import test_tabs { open_tab }
import ../helpers { slide_to, start_override, text_of }

with test_tabs

test "the belief is the mean of the two sensors that count" {
  tab = open_tab("/")
  expect text_of(tab, ".voter h3") == "A counts | B is left out | C counts"
  expect text_of(tab, ".voter .badge") == "Working | Frozen | Working"
  expect text_of(tab, ".reading") == "24.5 °C | 54.8% | 17.4 °C | 79.2% | 24.5 °C | 54.1%"
  expect text_of(tab, ".tab-tomatoes .belief") == "24.5 °C · 54.4%"
  expect text_of(tab, ".verdict")
    == "A and C agree and B doesn't, so the controller averages those two."
}

test "a repaired sensor counts again when the page said that it would" {
  tab = open_tab("/")
  tab.click("Repair sensor B")
  expect text_of(tab, ".verdict")
    == "B lost an earlier vote. It has to agree with A and C for another 59 min to count again."
  slide_to(tab, :monday, 11, 58)
  expect text_of(tab, ".voter.out h3") == "B is left out"
  tab.click("+1 min")
  expect text_of(tab, ".voter h3") == "A counts | B counts | C counts"
}

test "a drifting sensor counts until it has strayed" {
  tab = open_tab("/")
  slide_to(tab, :monday, 0, 0)
  tab.click("Drift sensor C")
  slide_to(tab, :monday, 0, 30)
  expect text_of(tab, ".voter.out h3") == ""
  tab.click("+1 h")
  expect text_of(tab, ".voter.out h3, .voter.out .badge") == "C is left out | Drifting"
}

test "a second bad sensor splits the vote, and the controller says that it's guessing" {
  tab = open_tab("/")
  tab.click("Drift sensor A")
  slide_to(tab, :monday, 14, 0)
  expect text_of(tab, ".verdict")
    == "B is out, and now A and C disagree too. The controller guesses with their average."
  expect text_of(tab, ".device-mist .why")
    == "The sensors don't agree, and it won't add water on a guess."
}

test "two readings that haven't moved for an hour stop the mist, but not the vote or an override" {
  tab = open_tab("/")
  tab.click("Fool the vote")
  tab.click("Pause")
  slide_to(tab, :monday, 14, 54)
  expect text_of(tab, ".device-mist .level") == "40%"
  expect text_of(tab, ".verdict")
    == "No sensor is outvoted, so the controller takes the middle reading."
  tab.click("+1 min")
  expect text_of(tab, ".device-mist .level, .device-mist .why")
    == "Off | Sensors that it goes by seem stuck, and it won't add water on a guess."
  expect text_of(tab, ".verdict")
    == "No sensor is outvoted, so the controller takes the middle reading. A and B haven't moved for 1 h or more and seem stuck, so it's only guessing."
  slide_to(tab, :monday, 17, 0)
  expect text_of(tab, ".verdict")
    == "A and B agree and C doesn't, so the controller averages those two. A and B haven't moved for 1 h or more and seem stuck, so it's only guessing."
  slide_to(tab, :monday, 15, 0)
  start_override(tab, "mist", 50, 30)
  expect text_of(tab, ".device-mist .level") == "50%"
}

test "after a repair, the mist says when its wait will end, and starts then" {
  tab = open_tab("/")
  tab.click("Fool the vote")
  tab.click("Pause")
  slide_to(tab, :monday, 15, 30)
  tab.click("Repair sensor A")
  tab.click("Repair sensor B")
  slide_to(tab, :monday, 15, 59)
  expect text_of(tab, ".device-mist .level, .device-mist .why")
    .starts_with("Off | It would mist, but it's waiting until Mon 16:00,")
  tab.click("+1 min")
  expect text_of(tab, ".device-mist .why").contains("so it's misting")
}
