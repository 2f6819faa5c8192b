// The standby load, from its field to the copied notice.
import test_tabs { BrowserTab, css, open_tab }
import ./page_fixtures { open_sample, open_text }

with test_tabs

// The page saved, showed and copied these before it had a standby load.
const older_file: [u8] = embed "older_sample.json"
const older_document: [u8] = embed "older_sample_document.txt"
const older_notice: [u8] = embed "older_sample_notice.txt"

fn expect_older_sample(tab: BrowserTab) {
  parts = tab.texts(css(".paper > *"))
  expect parts.join("\n") == older_document.utf8_lossy().trim()
  tab.click("Copy notice")
  expect tab.copied() is some(text) and text == older_notice.utf8_lossy().trim()
}

test "with no load, the sample is word for word what it was" { expect_older_sample(open_sample()) }

test "a plan that was saved or kept before there was a load opens with none" {
  tab = open_tab("/")
  if each(true, false) {
    open_text(tab, older_file)
  } else {
    tab.store(:unsent, "draft", older_file.utf8_lossy())
  }

  expect_older_sample(tab)
}
