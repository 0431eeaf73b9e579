// Lists as earlier versions of the page saved them, which all have to go on opening.
import test_tabs { open_tab }
import ./choice_helpers { turned_down }
import ./helpers { fates, file_in_new_folder, offers, record }

with test_tabs

test "a list that was saved without choices opens with its record, and with none made" {
  tab = open_tab("/")
  saved = `{"library":{"top":{"id":0,"name":"","items":[{"folder":{"id":1,"name":"Work","items":[`
    + `{"bookmark":{"id":2,"title":"Mail","address":"https://m.com/"}}]}},`
    + `{"folder":{"id":3,"name":"Home","items":[`
    + `{"bookmark":{"id":4,"title":"Mail","address":"https://m.com/"}}]}}]},"removals":[{"id":5,`
    + `"what":{"bookmark":[{"id":5,"title":"Junk","address":"https://j.com/"},"deleted"]},`
    + `"folder":0,"from":"Top level"}],"next_id":6},"is_example":false}`
  tab.store(:unsent, "work", saved)
  tab.reload()
  expect fates(tab) == ["Stays", "Goes"]
  expect record(tab) == ["Junk", "https://j.com/", "Top level", "Deleted by hand"]
}

test "a list that was saved before strays could be left opens with its choices" {
  tab = open_tab("/")
  mail = `{"id":2,"title":"Mail","address":"https://a.com/1"}`
  paper = `{"id":4,"title":"Paper","address":"https://a.com/1"}`
  saved = `{"library":{"top":{"id":0,"name":"","items":[{"folder":{"id":1,"name":"Tech","items":[`
    + `{"bookmark":MAIL},{"bookmark":{"id":3,"title":"Ink","address":"https://a.com/2"}}]}},`
    + `{"bookmark":PAPER}]},"removals":[],"next_id":5},"is_example":false,`
    + `"choices":{"kept":[MAIL,PAPER],"declined":[[PAPER,1]]},"list_number":1}`
  tab.store(:unsent, "work", saved.replace("MAIL", mail).replace("PAPER", paper))
  tab.reload()
  expect fates(tab) == ["Stays", "Stays"] and offers(tab) == [turned_down]
}

test "Not there doesn't pass on from a folder that was undone before an older page saved the list" {
  tab = open_tab("/")
  soups = ["Leek", "Miso", "Pea"]
  bookmarks = List.filled_by(3, at => {
    "\{\"id\":{at + 1},\"title\":\"{soups[at]} soup\",\"address\":\"https://soups.com/{at + 1}\"}"
  })

  items = bookmarks.map(it => "\{\"bookmark\":{it}}").join(",")
  saved = `{"library":{"top":{"id":0,"name":"","items":[ITEMS]},"removals":[],"next_id":4},`
    + `"is_example":false,"choices":{"kept":[],"declined":[[PEA,4]],"left":[],"dismissed":[]},`
    + `"list_number":1}`
  tab.store(:unsent, "work", saved.replace("ITEMS", items).replace("PEA", bookmarks[2]))
  tab.reload()
  file_in_new_folder(tab, [1, 2], "Soups")
  expect offers(tab) == ["Soups"] and tab.stored_keys(:unsent) == ["work"]
}
