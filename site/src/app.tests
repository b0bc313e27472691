import test_tabs { open_tab }

with test_tabs

test "the first stone states its flaws, and has three loupes" {
  tab = open_tab("/")
  expect tab.is_visible("Lozenge") and tab.is_visible("Exactly 1 flaw")
  tab.click("Look from the east")
  expect tab.attribute("Look from the east", "aria-pressed") == "true"
  expect tab.attribute("Look from the north-east", "aria-pressed") == "false"
}
