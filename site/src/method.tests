import test_tabs { css, wait }
import ./visits { open_still_page }

with test_tabs

test "a trial that's started twice shows a hundred batches, and counts its false alarms" {
  tab = open_still_page()
  tab.click("Assay 100 random batches")
  wait(200ms)
  tab.click("Assay 100 random batches")
  wait(3s)
  accused = tab.count(css(".dots .accused"))
  expect tab.count(css(".dots span")) == 100 and accused < 12
  expect tab.texts(css("#trial-result"))[0].starts_with("{accused} false alarm")
}
