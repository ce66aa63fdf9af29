import test_tabs { BrowserTab, css, open_tab }
import ./helpers { ada, ben, choose, cleo, open_with, pick_from_menu, train_names }
import ./person { Person }

with test_tabs

fn copied_link(tab: BrowserTab) -> Text {
  pick_from_menu(tab, "Copy a link to this family")
  link = tab.copied() else panic("nothing was copied")
  "/#{link.cut('#').1 else ""}"
}

test "a link shows a cousin the same family and chain, which they can then change" {
  tab = open_with([ada, ben, Person { ..cleo, name: "Zoë?>" }])
  choose(tab, "From the ancestor", ben)
  tab.type("Remembers from age", "8")
  cousin = open_tab(copied_link(tab), browser: "cousin")
  expect cousin.texts(css(".stub p")) == ["Ben could have told Zoë?> in person."]
  expect cousin.value("Remembers from age") == "8"
  cousin.click("Remove Ada")
  cousin.reload()
  expect train_names(cousin) == ["Ben", "Zoë?>"]
}

test "a link asks before it takes the place of anyone who was entered here" {
  link = copied_link(open_tab("/", browser: "cousin"))
  open_with([ada, ben]).close()
  tab = open_tab(link)
  tab.click("Keep them")
  expect train_names(tab) == ["Ada", "Ben"]
  tab.visit(link)
  tab.click("Replace them")
  expect train_names(tab)[0] == "Eliza Marsh"
}

test "a link that was cut short changes nothing" {
  tab = open_with([ada, ben])
  tab.visit(copied_link(tab).first_bytes(60))
  expect tab.is_visible("That link is damaged or cut short. Ask for it again.")
  expect train_names(tab) == ["Ada", "Ben"]
}
