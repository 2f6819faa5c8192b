import json
import test_tabs { BrowserTab, css, open_tab }
import ./draft { Field, Step, StepField }
import ./fixtures { sample_with }
import ./page_fixtures { capacity, open_sample }

with test_tabs

test "typing is kept on the page when the browser can't save it" {
  tab = open_sample()
  tab.set_storage_full(true)
  tab.type("Site name", "A site with a much longer name")
  tab.type(capacity, "120")
  expect tab.value("Site name") == "A site with a much longer name"
  expect tab.value(capacity) == "120"
}

test "the page says so if the kept plan can't be read" {
  tab = open_tab("/")
  tab.store(each(test_tabs.TabStorageArea.unsent, :local), "draft", "damaged")
  tab.reload()
  expect tab.is_visible(
    "The plan that this browser had kept couldn't be read, so this is a different one."
  )
}

// Each control is given its own label as its text, so a mix-up shows. The spaces have to be kept.
test "every control keeps its typing in a place of its own, and shows it after a reload" {
  set_time_limit(120s)
  var expected = Draft {
    ..sample_with([]),
    site_name: " Site name ",
    capacity: " Capacity in MWh ",
    power_limit: " Power limit in MW ",
    losses: " Charging losses in % ",
    standby_load: " Standby load in MW ",
    start_time: " Time ",
    zone: " Time zone ",
    start_level: " Starting charge in % ",
    title: " Test title ",
    reference: " Reference ",
    operator: " Grid operator ",
    connection: " Connection point ",
    author: " Prepared by ",
    phone: " Phone during the test ",
  }

  expected.steps[0].level = " Level for step 3.1 "
  expected.steps[1].minutes = " Minutes for step 3.2 "
  expected.steps[2].power = " Power for step 3.3 "
  expected.steps[3] = Step { ..expected.steps[3], kind: :wait_until, until: " Time for step 3.4 " }
  expected.steps[4].note = " Note for step 3.5 "
  var texts = Field.all.map(field => expected.text_of(field))
  for step in expected.steps { texts += StepField.all.map(field => step.text_of(field)) }
  texts.retain(text => text.starts_with(" "))

  tab = open_sample(changes: [:step(4, :set_kind(:wait_until))])
  for text in texts { tab.type(text.trim(), text) }
  tab.reload()
  for text in texts { expect tab.value(text.trim()) == text }
  expect tab.stored(:unsent, "draft") == json.encode(expected)
}

test "the browser asks before typing that it couldn't save is left" {
  tab = open_sample()
  tab.set_storage_full(true)
  tab.type("Site name", "A site with a much longer name")
  tab.reload()
  expect tab.browser_messages() == ["Leave site?"]
}

type Act = typing | slip | add_step | undo | redo

fn perform(tab: BrowserTab, act: Act) {
  match act {
    :typing => tab.type("Note for step 3.4", "{tab.value("Note for step 3.4")}x")
    :slip => tab.click("Start 1 h later")
    :add_step => tab.click("Add step: Rest")
    :undo => tab.click("Undo")
    :redo => tab.click("Redo")
  }
}

test "after any change that isn't saved, a reload asks first, until a later save keeps both" {
  set_time_limit(120s)
  (act, stays_full) = (each(Act.all), each(true, false))
  tab = open_sample()
  for earlier in [Act.slip, :slip, :slip, :slip, :undo, :undo] { perform(tab, earlier) }
  for is_full in [true, stays_full] {
    tab.set_storage_full(is_full)
    perform(tab, act)
  }

  shown = tab.texts(css(".paper"))
  tab.reload()
  expect tab.browser_messages().has("Leave site?") == stays_full
  expect stays_full or tab.texts(css(".paper")) == shown
}
