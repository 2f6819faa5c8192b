// Plans that older versions of the page saved or kept. The files in golden/ are just as those
// versions wrote them.
import json
import test_tabs { BrowserTab, css, open_tab }
import ./fixtures { missed_wait, sample_with }
import ./page_fixtures { fitness, open_sample, open_text, standby_load }

with test_tabs

// The page saved this before a long wait could be allowed, or a repeated start chosen.
const before_long_waits: [u8] = embed "golden/before_long_waits.json"

// The page saved, showed and copied the sample like this before it had a standby load.
const before_standby_load: [u8] = embed "golden/before_standby_load.json"
const document_before_standby_load: [u8] = embed "golden/before_standby_load_document.txt"
const notice_before_standby_load: [u8] = embed "golden/before_standby_load_notice.txt"

test "a plan that an older version of the page kept is carried on" {
  tab = open_tab("/")
  tab.store(:local, "draft", json.encode(sample_with([:enter(:title, "Mine")])))
  tab.reload()
  expect tab.value("Test title") == "Mine"
  tab.click("Start 1 h later")
  tab.reload()
  expect tab.value("Test title") == "Mine" and tab.value("Time") == "20:00"
}

test "an older file or stored plan opens with all its typing, and its missed wait flagged" {
  tab = open_tab("/")
  match each(none, some(test_tabs.TabStorageArea.unsent), some(test_tabs.TabStorageArea.local)) {
    some(area) => tab.store(area, "draft", before_long_waits.utf8_lossy())
    none => open_text(tab, before_long_waits)
  }

  tab.reload()
  expect fitness(tab) == "Unfit to issue. Fix: step 3.2."
  tab.click("Save file")
  expect tab.downloads()[0].text() == json.encode(sample_with(missed_wait))
}

fn expect_sample_as_it_was(tab: BrowserTab) {
  parts = tab.texts(css(".paper > *"))
  expect parts.join("\n") == document_before_standby_load.utf8_lossy().trim()
  tab.click("Copy notice")
  expect tab.copied() is some(text) and text == notice_before_standby_load.utf8_lossy().trim()
}

test "with no load, the sample is word for word what it was" {
  tab = open_sample()
  expect tab.value(standby_load) == ""
  expect_sample_as_it_was(tab)
  for text in ["0", "", " "] {
    tab.type(standby_load, "0.5")
    tab.type(standby_load, text)
    expect_sample_as_it_was(tab)
  }
}

test "a plan that was saved or kept before there was a load opens with none" {
  tab = open_tab("/")
  if each(true, false) {
    open_text(tab, before_standby_load)
  } else {
    tab.store(:unsent, "draft", before_standby_load.utf8_lossy())
  }

  expect tab.value(standby_load) == ""
  expect_sample_as_it_was(tab)
}
