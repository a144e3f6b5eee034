import test_tabs { open_tab }

test "the page lists the breeds" with test_tabs {
  expect open_tab("/").is_visible("Dwarf Milker: three-legged stool")
}
