// Takes random steps in two tabs, and compares "Keep them all", the copy that's picked to stay and
// "Not there" with a plain model.
import random
import test_tabs { BrowserTab, open_tab }
import ./choice_helpers { keep_all, one_offer, pick_home, turn_down, turned_down, two_copies }
import ./helpers { add_folder, clear_list, fates, offers, paste, tab_with, totals }

with test_tabs

type Step =
  | keep_all
  | pick_home
  | turn_down
  | add
  | new_folder
  | replace
  | clear
  | undo
  | redo
  | reload

// What the page should show for one list, through all of its edits.
data Shown { fates: List<Text> = ["Stays", "Goes"], offer: Text = "Tech", is_example: Bool = false }

// The lists that one tab's Undo and Redo lead to, by their positions in `Model.lists`.
data Trail { back: List<Int> = [], forward: List<Int> = [] }

data Model {
  lists: List<Shown> = [Shown { is_example: true }, Shown {}],
  now: Int = 1,
  trails: List<Trail> = [Trail { back: [0] }, Trail {}],
}

fn Model.allows(self, step: Step, side: Int) -> Bool {
  match step {
    :undo => not @trails[side].back.is_empty()
    :redo => not @trails[side].forward.is_empty()
    :replace | :reload => true
    :turn_down if @lists[@now].offer != "Tech" => false
    else => not @lists[@now].is_example
  }
}

fn Model.follow(edit self, step: Step, side: Int) {
  match step {
    :keep_all => @lists[@now].fates = ["Stays", "Stays"]
    :pick_home => @lists[@now].fates = ["Goes", "Stays"]
    :turn_down => @lists[@now].offer = turned_down
    :reload => @trails[side] = Trail {}
    :undo => {
      @trails[side].forward.push(@now)
      @now = @trails[side].back.pop() else panic("the step was allowed")
    }
    :redo => {
      @trails[side].back.push(@now)
      @now = @trails[side].forward.pop() else panic("the step was allowed")
    }
    else => @trails[side] = Trail { back: @trails[side].back + [@now] }
  }

  if step is :replace | :clear {
    @now = @lists.size
    @lists.push(Shown { is_example: step == :clear })
  }

  if step is not :keep_all | :pick_home | :turn_down | :reload { @trails[1 - side] = Trail {} }
}

fn perform(tab: BrowserTab, step: Step, is_example: Bool) {
  match step {
    :keep_all => keep_all(tab)
    :pick_home => pick_home(tab)
    :turn_down => turn_down(tab)
    :add => paste(tab, "News\n https://n.com/{totals(tab).cut(' ').0}", "Add to my list")
    :new_folder => add_folder(tab, "Spare")
    :replace => paste(
      tab,
      two_copies + one_offer,
      if is_example { "Tidy this list" } else { "Replace my list" },
    )
    :clear => clear_list(tab)
    :undo => tab.click("Undo")
    :redo => tab.click("Redo")
    :reload => tab.reload()
  }
}

test "whatever is done in two tabs, both show the last choices that were made for their list" {
  set_time_limit(240s)
  tabs = [tab_with(two_copies + one_offer), open_tab("/")]
  steps = Step.all[..] + [Step.undo, :undo, :redo]
  var model = Model {}, side = 0, rng = random.new(each(1, 2, 3, 4, 5, 6))
  for _ in 0..30 {
    if rng.below(5) == 0 { side = 1 - side }
    step = steps[rng.below(steps.size)]
    if not model.allows(step, side) { continue }
    perform(tabs[side], step, model.lists[model.now].is_example)
    model.follow(step, side)
    shown = model.lists[model.now]
    for which, tab in tabs {
      expect tab.is_visible("Paste your own") == shown.is_example
      if not shown.is_example {
        expect fates(tab) == shown.fates and offers(tab) == [shown.offer]
      }

      expect tab.is_disabled("Undo") != model.allows(:undo, which)
      expect tab.is_disabled("Redo") != model.allows(:redo, which)
    }
  }
}
