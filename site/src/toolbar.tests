// The keys that do what the bar's buttons do.
import test_tabs { BrowserTab, css }
import ./page_fixtures { capacity, open_in_chromium, open_sample, open_text, rows }

with test_tabs

const losses = "Charging losses in %"
const question = "Replace this plan with a blank plan?"

fn steps_and_capacity(tab: BrowserTab) -> (Int, Text) {
  (tab.count(css(".step")), tab.value(capacity))
}

fn ask_to_replace(tab: BrowserTab) {
  tab.click("New")
  tab.click("Blank plan")
}

test "Ctrl+S saves the plan that's about to be replaced, and leaves the question open" {
  tab = open_sample()
  tab.type(capacity, "120")
  ask_to_replace(tab)
  tab.press("ctrl+s")
  expect tab.downloads().map(file => file.name) == ["HF-COM-014.json"] and tab.is_visible(question)
  tab.click("Replace")
  expect steps_and_capacity(tab) == (0, "")
  open_text(tab, tab.downloads()[0].body)
  expect steps_and_capacity(tab) == (5, "120")
}

// Everywhere that the keyboard can be, whether or not it has keys of its own.
type Place =
  | field
  | date
  | choice
  | zone_list
  | menu
  | held_step
  | preview
  | new_question
  | open_question

fn go_to(tab: BrowserTab, place: Place) {
  match place {
    :field => tab.focus("Note for step 3.2")
    :date => tab.focus("Date")
    :choice => tab.focus("Kind of step 3.2")
    :zone_list => tab.press_in("Time zone", "down")
    :menu => tab.click("More for step 3.2")
    :held_step => tab.press_in("Move step 3.2", "space")
    :preview => tab.focus("Preview of the plan")
    :new_question => ask_to_replace(tab)
    :open_question => open_text(tab, `{"steps": []}`.bytes)
  }
}

test "Ctrl+S does just what Save file does, wherever the keyboard is" {
  set_time_limit(120s)
  tab = open_sample()
  tab.type(capacity, "120")
  tab.click("Save file")
  for visited, place in Place.all {
    go_to(tab, place)
    shown = tab.screen()
    tab.press("ctrl+s")
    expect (place, tab.downloads().size) == (place, visited + 2)
    expect tab.downloads().last() == tab.downloads()[0] and tab.screen() == shown
    tab.press("escape")
  }
}

test "Ctrl+Z takes back a new step, and then the whole of the figure that was typed before it" {
  tab = open_in_chromium()
  tab.type(capacity, "120")
  tab.click("Add step: Rest")
  tab.press("ctrl+z")
  expect steps_and_capacity(tab) == (5, "120")
  expect rows(tab)[1]
    == "3.3 | Deliver | 21:34 GMT Fri 15 Jan 2027 | 23:44 GMT Fri 15 Jan 2027 | 50 MW | 108 MWh"
  tab.press("ctrl+z")
  expect steps_and_capacity(tab) == (5, "100")
  for _ in 0..2 { tab.press("ctrl+shift+z") }
  expect steps_and_capacity(tab) == (6, "120")
}

test "Ctrl+Z in the date takes back the date, and with nothing left it changes nothing" {
  tab = open_in_chromium()
  tab.type(capacity, "120")
  tab.press_in("Date", "right")
  tab.press("up")
  expect tab.value("Date") == "2027-01-16"
  tab.press("ctrl+z")
  expect (tab.value("Date"), tab.value(capacity)) == ("2027-01-15", "120")
  tab.type(losses, "9")
  for expected in ["120", "100", "100"] {
    tab.press("ctrl+z")
    expect (tab.value(losses), tab.value(capacity)) == ("8", expected)
  }
}

test "Ctrl+Z after Mark done leaves the record before it alone" {
  tab = open_in_chromium()
  tab.click("Mark done")
  tab.type("Finish time for step 3.1", "20:45")
  tab.type("Recorded charge for step 3.1", "98")
  tab.click("Mark done")
  tab.press("ctrl+z")
  expect tab.count(css(".record")) == 1
  expect tab.value("Finish time for step 3.1") == "20:45"
  expect tab.value("Recorded charge for step 3.1") == "98"
}

test "Ctrl+Shift+Z with nothing to redo doesn't cut an edit in two" {
  tab = open_in_chromium()
  tab.type(capacity, "12")
  for key in ["ctrl+shift+z", "0"] { tab.press(key) }
  expect tab.value(capacity) == "120"
  tab.press("ctrl+z")
  expect tab.value(capacity) == "100" and tab.is_disabled("Undo")
}

test "a key acts once when nothing has the focus" {
  tab = open_in_chromium()
  for button in ["Start 1 h later", "Start 1 h later", "Undo", "Redo"] { tab.click(button) }
  expect tab.count(css(":focus")) == 0
  for key in ["ctrl+z", "ctrl+s"] { tab.press(key) }
  expect tab.value("Time") == "20:00" and tab.downloads().size == 1
}
