import test_tabs { css }
import ./helpers { ada, ben, open_with, pick_from_menu, silas, train_names }

with test_tabs

test "a list with a slip adds nobody, and waits to be mended even if the dialog is closed" {
  tab = open_with([ada])
  pick_from_menu(tab, "Add a list")
  tab.type(css("#list"), "Ben, 1910, 1999\nCleo, 1985, 1920")
  tab.click("Add everyone")
  expect tab.has_text(css("dialog [role=alert]"), "In “Cleo, 1985, 1920”")
  tab.press("escape")
  expect train_names(tab) == ["Ada"]

  pick_from_menu(tab, "Add a list")
  tab.type(css("#list"), tab.value(css("#list")).replace("1920", "2020\nAda, 1850, 1930"))
  tab.click("Add everyone")
  expect train_names(tab) == ["Ada", "Ben", "Cleo"]
  expect tab.is_visible("Added 2 relatives. The rest were already on the list.")
}

test "a downloaded list can be opened again" {
  tab = open_with([ada, ben, silas])
  pick_from_menu(tab, "Download the list")
  file = tab.downloads()[0]
  expect file.text()
    .ends_with("Name,Born,Died\r\nAda,1850,1930\r\nBen,1910,1999\r\nSilas,1900,\r\n")

  pick_from_menu(tab, "Start a new family")
  tab.click("Replace them")
  pick_from_menu(tab, "Add a list")
  tab.add_file(file.name, "text/csv", file.body)
  tab.type(css("input[type=file]"), file.name)
  tab.click("Add everyone")
  expect train_names(tab) == ["Ada", "Ben"] and tab.texts(css(".platform li b")) == ["Silas"]
}
