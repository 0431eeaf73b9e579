// What becomes of "Keep them all", the copy that was picked to stay, and "Not there".
import random
import test_tabs { BrowserTab, css, open_tab }
import ./helpers {
  add_folder, card_headings, clear_list, fates, file_in_new_folder, go_to, offers, paste, record,
  tab_with, totals,
}

with test_tabs

const two_copies = "Work\n Mail | https://m.com/\nHome\n Mail | https://m.com/\n"
const one_offer = "Tech\n Jam | https://a.com/1\n Ink | https://a.com/2\nPaper | https://a.com/3\n"

fn keep_all(tab: BrowserTab) {
  go_to(tab, "duplicates")
  tab.click("Keep them all: Mail")
}

fn pick_home(tab: BrowserTab) {
  go_to(tab, "duplicates")
  tab.click(css(".whereabouts", text: "Home"))
}

fn turn_down(tab: BrowserTab) {
  go_to(tab, "strays")
  tab.click("Not there: Paper")
}

test "the copies that were chosen still stay after a reload" {
  tab = tab_with(two_copies)
  keep_all(tab)
  tab.reload()
  expect fates(tab) == ["Stays", "Stays"] and not tab.is_visible("Remove 1 spare copy")
  pick_home(tab)
  tab.reload()
  expect fates(tab) == ["Goes", "Stays"] and tab.is_visible("Remove 1 spare copy")
}

test "a suggestion that was turned down isn't offered after a reload" {
  tab = tab_with(one_offer)
  expect offers(tab) == ["Tech"] and tab.is_visible("2 links there share “a.com”")
  turn_down(tab)
  tab.reload()
  expect offers(tab) == ["You turned the suggestion down"]
}

test "adding keeps the choices, and replacing forgets them until it's undone" {
  tab = tab_with(two_copies)
  keep_all(tab)
  paste(tab, "News | https://n.com/", "Add to my list")
  expect fates(tab) == ["Stays", "Stays"]
  tab.click("Undo")
  expect fates(tab) == ["Stays", "Stays"] and totals(tab) == "2 bookmarks, 2 folders, 0 strays"
  paste(tab, two_copies, "Replace my list")
  expect fates(tab) == ["Stays", "Goes"]
  tab.click("Undo")
  expect fates(tab) == ["Stays", "Stays"]
}

test "clearing the list leaves no address behind in a choice" {
  tab = tab_with(two_copies + one_offer)
  keep_all(tab)
  turn_down(tab)
  clear_list(tab)
  text = tab.stored(:unsent, "work") else panic("the example is saved")
  expect not text.contains("//m.com") and not text.contains("//a.com")
  tab.click("Undo")
  expect fates(tab) == ["Stays", "Stays"] and offers(tab) == ["You turned the suggestion down"]
}

test "a list that was saved without choices opens with its record, and with none made" {
  tab = open_tab("/")
  saved = `{"library":{"top":{"id":0,"name":"","items":[{"folder":{"id":1,"name":"Work","items":[`
    + `{"bookmark":{"id":2,"title":"Mail","address":"https://m.com/"}}]}},`
    + `{"folder":{"id":3,"name":"Home","items":[`
    + `{"bookmark":{"id":4,"title":"Mail","address":"https://m.com/"}}]}}]},"removals":[{"id":5,`
    + `"what":{"bookmark":[{"id":5,"title":"Junk","address":"https://j.com/"},"deleted"]},`
    + `"folder":0,"from":"Top level"}],"next_id":6},"is_example":false}`
  tab.store(:unsent, "work", saved)
  tab.reload()
  expect fates(tab) == ["Stays", "Goes"]
  expect record(tab) == ["Junk", "https://j.com/", "Top level", "Deleted by hand"]
}

test "a list that was saved before strays could be left opens with its choices" {
  tab = open_tab("/")
  mail = `{"id":2,"title":"Mail","address":"https://a.com/1"}`
  paper = `{"id":4,"title":"Paper","address":"https://a.com/1"}`
  saved = `{"library":{"top":{"id":0,"name":"","items":[{"folder":{"id":1,"name":"Tech","items":[`
    + `{"bookmark":MAIL},{"bookmark":{"id":3,"title":"Ink","address":"https://a.com/2"}}]}},`
    + `{"bookmark":PAPER}]},"removals":[],"next_id":5},"is_example":false,`
    + `"choices":{"kept":[MAIL,PAPER],"declined":[[PAPER,1]]},"list_number":1}`
  tab.store(:unsent, "work", saved.replace("MAIL", mail).replace("PAPER", paper))
  tab.reload()
  expect fates(tab) == ["Stays", "Stays"] and offers(tab) == ["You turned the suggestion down"]
}

const one_proposal = "https://p.com/1\nhttps://p.com/2\nhttps://p.com/3\nBank | https://b.com/"

test "No thanks and Leave it here go wherever the other choices do" {
  set_time_limit(120s)
  fresh: List<Text> = ["A new folder for “p.com”?", "No suggestion for 4 strays"]
  answered: List<Text> = ["No suggestion for 3 strays", "Left in place"]
  (tab, other) = (tab_with(one_proposal), open_tab("/"))
  paste(tab, two_copies, "Add to my list")
  expect card_headings(tab) == fresh and card_headings(other) == fresh
  tab.click("No thanks: p.com")
  other.click("Leave it here: Bank")
  other.reload()
  expect card_headings(tab) == answered and card_headings(other) == answered
  tab.click("Undo")
  expect card_headings(other) == answered and totals(other) == "4 bookmarks, 0 folders, 3 strays"
  paste(tab, two_copies, "Add to my list")
  expect card_headings(other) == answered
  paste(tab, one_proposal, "Replace my list")
  expect card_headings(other) == fresh
  tab.click("Undo")
  expect card_headings(other) == answered
  clear_list(tab)
  text = tab.stored(:unsent, "work") else panic("the example is saved")
  expect not text.contains("//p.com") and not text.contains("//b.com")
  tab.click("Undo")
  expect card_headings(tab) == answered and card_headings(other) == answered
}

test "choices can be made in a list that's too large to save" {
  tab = tab_with("https://old.com")
  tab.set_storage_full(true)
  paste(tab, two_copies + one_offer, "Replace my list")
  keep_all(tab)
  turn_down(tab)
  expect fates(tab) == ["Stays", "Stays"] and offers(tab) == ["You turned the suggestion down"]
}

type Step =
  | keep_all
  | pick_home
  | turn_down
  | add
  | new_folder
  | replace
  | clear
  | undo
  | redo
  | reload

// What the page should show for one list, through all of its edits.
data Shown { fates: List<Text> = ["Stays", "Goes"], offer: Text = "Tech", is_example: Bool = false }

// The lists that one tab's Undo and Redo lead to, by their positions in `Model.lists`.
data Trail { back: List<Int> = [], forward: List<Int> = [] }

data Model {
  lists: List<Shown> = [Shown { is_example: true }, Shown {}],
  now: Int = 1,
  trails: List<Trail> = [Trail { back: [0] }, Trail {}],
}

fn Model.allows(self, step: Step, side: Int) -> Bool {
  match step {
    :undo => not @trails[side].back.is_empty()
    :redo => not @trails[side].forward.is_empty()
    :replace | :reload => true
    :turn_down if @lists[@now].offer != "Tech" => false
    else => not @lists[@now].is_example
  }
}

fn Model.follow(edit self, step: Step, side: Int) {
  match step {
    :keep_all => @lists[@now].fates = ["Stays", "Stays"]
    :pick_home => @lists[@now].fates = ["Goes", "Stays"]
    :turn_down => @lists[@now].offer = "You turned the suggestion down"
    :reload => @trails[side] = Trail {}
    :undo => {
      @trails[side].forward.push(@now)
      @now = @trails[side].back.pop() else panic("the step was allowed")
    }
    :redo => {
      @trails[side].back.push(@now)
      @now = @trails[side].forward.pop() else panic("the step was allowed")
    }
    else => @trails[side] = Trail { back: @trails[side].back + [@now] }
  }

  if step is :replace | :clear {
    @now = @lists.size
    @lists.push(Shown { is_example: step == :clear })
  }

  if step is not :keep_all | :pick_home | :turn_down | :reload { @trails[1 - side] = Trail {} }
}

fn perform(tab: BrowserTab, step: Step, is_example: Bool) {
  match step {
    :keep_all => keep_all(tab)
    :pick_home => pick_home(tab)
    :turn_down => turn_down(tab)
    :add => paste(tab, "News\n https://n.com/{totals(tab).cut(' ').0}", "Add to my list")
    :new_folder => add_folder(tab, "Spare")
    :replace => paste(
      tab,
      two_copies + one_offer,
      if is_example { "Tidy this list" } else { "Replace my list" },
    )
    :clear => clear_list(tab)
    :undo => tab.click("Undo")
    :redo => tab.click("Redo")
    :reload => tab.reload()
  }
}

test "whatever is done in two tabs, both show the last choices that were made for their list" {
  set_time_limit(240s)
  tabs = [tab_with(two_copies + one_offer), open_tab("/")]
  steps = Step.all[..] + [Step.undo, :undo, :redo]
  var model = Model {}, side = 0, rng = random.new(each(1, 2, 3, 4, 5, 6))
  for _ in 0..30 {
    if rng.below(5) == 0 { side = 1 - side }
    step = steps[rng.below(steps.size)]
    if not model.allows(step, side) { continue }
    perform(tabs[side], step, model.lists[model.now].is_example)
    model.follow(step, side)
    shown = model.lists[model.now]
    for which, tab in tabs {
      expect tab.is_visible("Paste your own") == shown.is_example
      if not shown.is_example {
        expect fates(tab) == shown.fates and offers(tab) == [shown.offer]
      }

      expect tab.is_disabled("Undo") != model.allows(:undo, which)
      expect tab.is_disabled("Redo") != model.allows(:redo, which)
    }
  }
}

const three_soups =
  "Leek soup | https://soups.com/1\nMiso soup | https://soups.com/2\nPea soup | https://soups.com/3"

const turned_down = "You turned the suggestion down"

test "Not there stays with a folder that's undone, and doesn't pass to the next" {
  set_time_limit(120s)
  tab = tab_with(three_soups)
  file_in_new_folder(tab, [1, 2], "Travel")
  tab.click("Not there: Pea soup")
  tab.click("Undo")
  tab.click("Redo")
  expect offers(tab) == [turned_down]
  tab.click("Undo")
  if each(false, true) { tab.reload() }
  file_in_new_folder(tab, [1, 2], "Soups")
  expect offers(tab) == ["Soups"]
}

test "nor does it pass on from a folder that was undone before an older page saved the list" {
  tab = open_tab("/")
  soups = ["Leek", "Miso", "Pea"]
  bookmarks = List.filled_by(3, at => {
    "\{\"id\":{at + 1},\"title\":\"{soups[at]} soup\",\"address\":\"https://soups.com/{at + 1}\"}"
  })

  items = bookmarks.map(it => "\{\"bookmark\":{it}}").join(",")
  saved = `{"library":{"top":{"id":0,"name":"","items":[ITEMS]},"removals":[],"next_id":4},`
    + `"is_example":false,"choices":{"kept":[],"declined":[[PEA,4]],"left":[],"dismissed":[]},`
    + `"list_number":1}`
  tab.store(:unsent, "work", saved.replace("ITEMS", items).replace("PEA", bookmarks[2]))
  tab.reload()
  file_in_new_folder(tab, [1, 2], "Soups")
  expect offers(tab) == ["Soups"] and tab.stored_keys(:unsent) == ["work"]
}

type FolderStep = file_two | paste_two | rename | turn_down | undo | redo | reload | start_again

// Pea soup has at most one possible home at a time, known here by the turn on which it was made.
data Homes {
  now: Int? = none,
  back: List<Int?> = [],
  forward: List<Int?> = [],
  declined: Set<Int> = Set(),
}

fn Homes.is_on_offer(self) -> Bool { @now is some(home) and not @declined.has(home) }

fn Homes.allows(self, step: FolderStep) -> Bool {
  match step {
    :file_two | :paste_two => @now is none
    :rename => @now is not none
    :turn_down => @is_on_offer()
    :undo => not @back.is_empty()
    :redo => not @forward.is_empty()
    :reload => true
    :start_again => @now is not none and @back.is_empty()
  }
}

fn Homes.follow(edit self, step: FolderStep, turn: Int) {
  match step {
    :file_two | :paste_two | :rename => {
      @back.push(@now)
      @forward.clear()
      if step != :rename { @now = turn }
    }
    :turn_down => @declined.add(@now else panic("the step was allowed"))
    :undo => @forward.push(replace(edit @now, @back.pop() else panic("the step was allowed")))
    :redo => @back.push(replace(edit @now, @forward.pop() else panic("the step was allowed")))
    :reload => (@back, @forward) = ([], [])
    :start_again => self = Homes {}
  }
}

fn perform_on_soups(tab: BrowserTab, step: FolderStep, turn: Int) {
  match step {
    :file_two => file_in_new_folder(tab, [1, 2], "Soups")
    :paste_two => paste(tab, "Soups\n https://soups.com/4\n https://soups.com/5", "Add to my list")
    :rename => {
      tab.click(css(".outline .name", showing: "Soups"))
      tab.click("Rename")
      tab.type("Name", "Soups {turn}")
      tab.press("enter")
    }
    :turn_down => tab.click("Not there: Pea soup")
    :undo => tab.click("Undo")
    :redo => tab.click("Redo")
    :reload => tab.reload()
    :start_again => {
      paste(tab, three_soups, "Replace my list")
      tab.reload()
    }
  }
}

test "however folders come and go, one is hidden exactly when it was itself turned down" {
  set_time_limit(240s)
  tab = tab_with(three_soups)
  tab.reload()
  steps = FolderStep.all[..] + [FolderStep.turn_down, :turn_down, :undo, :undo]
  var homes = Homes {}, rng = random.new(each(1, 2, 3))
  for turn in 0..30 {
    allowed = steps.filter(it => homes.allows(it))
    step = allowed[rng.below(allowed.size)]
    perform_on_soups(tab, step, turn)
    homes.follow(step, turn)
    is_hidden = offers(tab).has(turned_down)
    expect tab.is_visible("Not there: Pea soup") == homes.is_on_offer()
    expect is_hidden == (homes.now is some(home) and homes.declined.has(home))
  }
}

test "a tab that was frozen can't redo a folder into another tab's Not there" {
  set_time_limit(120s)
  (frozen, other) = (tab_with(three_soups), open_tab("/", browser: "other"))
  file_in_new_folder(frozen, [1, 2], "Soups")
  frozen.click("Undo")
  other.store(:unsent, "work", frozen.stored(:unsent, "work"))
  file_in_new_folder(other, [1, 2], "Travel")
  other.click("Not there: Pea soup")
  other.click("Undo")
  expect not frozen.is_disabled("Redo")
  frozen.store(:unsent, "work", other.stored(:unsent, "work"))
  expect frozen.is_disabled("Redo")
}
