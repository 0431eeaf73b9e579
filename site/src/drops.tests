import test_tabs { BrowserTab, css, open_blank_tab, wait }
import ./helpers { cleaned, row, tab_with, totals }

with test_tabs

const list = """
  Recipes
    Bread
      Rye | https://a.com/rye
  Cooking
    bread
      Rye | https://a.com/rye
      Rye again | https://a.com/rye
      Spelt | https://a.com/spelt
  Soup | https://b.com
  """

fn hold_over(tab: BrowserTab, id: Int, other: Int) {
  tab.point_at(row(id), 120.0, 10.0)
  tab.pointer_down()
  tab.point_at(row(id), 140.0, 14.0)
  tab.point_at(row(other), 120.0, 10.0)
}

test "a folder that's dropped on another is merged, as the card said it would be" {
  tab = tab_with(list)
  hold_over(tab, 4, 1)
  expect tab.texts(css(".drag-card > *"))
    == ["Cooking", "Merge into “Recipes”", "1 subfolder joined, 1 exact copy dropped."]
  expect tab.texts(css(".drop-target .name")) == ["Recipes"]
  tab.pointer_up()
  expect tab.is_visible(
    "Merged “Cooking” into “Recipes”. 1 subfolder joined, 1 exact copy dropped."
  )
  expect cleaned(tab) == """
    Recipes
      Bread
        Rye | https://a.com/rye
        Rye again | https://a.com/rye
        Spelt | https://a.com/spelt
    Soup | https://b.com
    """
  tab.click("Undo")
  expect cleaned(tab) == list
}

test "a folder opens under a held bookmark, which can be dropped inside" {
  tab = tab_with(list)
  hold_over(tab, 9, 1)
  wait(1s)
  tab.point_at(row(2), 120.0, 10.0)
  tab.pointer_up()
  expect cleaned(tab).lines()[3] == "    Soup | https://b.com"
}

test "a folder can't be dropped inside itself" {
  tab = tab_with(list)
  tab.click(row(1))
  hold_over(tab, 1, 2)
  expect tab.is_visible("A folder can't go inside itself.")
  tab.pointer_up()
  expect cleaned(tab) == list
}

test "a drag that's escaped, or ends off the folders, changes nothing" {
  set_time_limit(120s)
  tab = tab_with(list)
  hold_over(tab, 4, 1)
  match each(0..4) {
    0 => tab.press("escape")
    1 => tab.point_at(css("h1"), 5.0, 5.0)
    2 => tab.point_at(row(4), 120.0, 10.0)
    else => tab.point_at(row(9), 120.0, 10.0)
  }

  tab.pointer_up()
  expect not tab.is_visible(css(".drag-card"))
  expect cleaned(tab) == list
}

test "a finger lifts a folder by resting on it" {
  tab = open_blank_tab()
  tab.add_touch_screen()
  tab.visit("/")
  tab.finger_down(row(32), 120.0, 10.0)
  wait(1s)
  tab.finger_move(row(1), 120.0, 10.0)
  tab.finger_up()
  expect totals(tab) == "50 bookmarks, 15 folders, 18 strays"
}

test "a bookmark can be dropped beside another, but a folder that lands on one isn't merged" {
  tab = tab_with("A\n  B\n  https://a.com\nhttps://b.com")
  tab.click(row(1))
  for id in [2, 4] {
    hold_over(tab, id, 3)
    tab.pointer_up()
  }

  expect cleaned(tab) == "A\n  B\n  https://a.com\n  https://b.com"
}

test "the outline scrolls while a folder is held at its edge" {
  tab = tab_with(List.filled_by(30, n => "F{n}\n https://a.com/{n}\n").join(""))
  hold_over(tab, 1, 3)
  tab.point_at(css(".outline"), 120.0, tab.bounding_box(css(".outline")).height - 4.0)
  wait(2s)
  expect tab.bounding_box(row(59)).y < tab.bounding_box(css(".app")).height
}
