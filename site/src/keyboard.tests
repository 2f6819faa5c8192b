// Where the keys are heard. What Ctrl+Z and Ctrl+Shift+Z take back is in undoing.tests.
import test_tabs { BrowserTab, css }
import ./page_fixtures { capacity, open_in_chromium, open_sample, open_text, steps_and_capacity }

with test_tabs

const question = "Replace this plan with a blank plan?"

fn ask_to_replace(tab: BrowserTab) {
  tab.click("New")
  tab.click("Blank plan")
}

test "Ctrl+S saves the plan that's about to be replaced, and leaves the question open" {
  tab = open_sample()
  tab.type(capacity, "120")
  ask_to_replace(tab)
  tab.press("ctrl+s")
  expect tab.downloads().map(file => file.name) == ["HF-COM-014.json"] and tab.is_visible(question)
  tab.click("Replace")
  expect steps_and_capacity(tab) == (0, "")
  open_text(tab, tab.downloads()[0].body)
  expect steps_and_capacity(tab) == (5, "120")
}

// Everywhere that the keyboard can be, whether or not it has keys of its own.
type Place =
  | field
  | date
  | choice
  | zone_list
  | menu
  | held_step
  | preview
  | new_question
  | open_question

fn go_to(tab: BrowserTab, place: Place) {
  match place {
    :field => tab.focus("Note for step 3.2")
    :date => tab.focus("Date")
    :choice => tab.focus("Kind of step 3.2")
    :zone_list => tab.press_in("Time zone", "down")
    :menu => tab.click("More for step 3.2")
    :held_step => tab.press_in("Move step 3.2", "space")
    :preview => tab.focus("Preview of the plan")
    :new_question => ask_to_replace(tab)
    :open_question => open_text(tab, `{"steps": []}`.bytes)
  }
}

test "Ctrl+S does just what Save file does, wherever the keyboard is" {
  set_time_limit(120s)
  tab = open_sample()
  tab.type(capacity, "120")
  tab.click("Save file")
  for visited, place in Place.all {
    go_to(tab, place)
    shown = tab.screen()
    tab.press("ctrl+s")
    expect (place, tab.downloads().size) == (place, visited + 2)
    expect tab.downloads().last() == tab.downloads()[0] and tab.screen() == shown
    tab.press("escape")
  }
}

test "a key acts once when nothing has the focus" {
  tab = open_in_chromium()
  for button in ["Start 1 h later", "Start 1 h later", "Undo", "Redo"] { tab.click(button) }
  expect tab.count(css(":focus")) == 0
  for key in ["ctrl+z", "ctrl+s"] { tab.press(key) }
  expect tab.value("Time") == "20:00" and tab.downloads().size == 1
}
