// Makes, renames and undoes folders at random, and compares those that "Not there" hides with a
// plain model.
import random
import test_tabs { BrowserTab, css }
import ./choice_helpers { three_soups, turned_down }
import ./helpers { file_in_new_folder, offers, paste, rename_selected, tab_with }

with test_tabs

type Step = file_two | paste_two | rename | turn_down | undo | redo | reload | start_again

// Pea soup has at most one possible home at a time, known here by the turn on which it was made.
data Homes {
  now: Int? = none,
  back: List<Int?> = [],
  forward: List<Int?> = [],
  declined: Set<Int> = Set(),
}

fn Homes.is_on_offer(self) -> Bool { @now is some(home) and not @declined.has(home) }

fn Homes.allows(self, step: Step) -> Bool {
  match step {
    :file_two | :paste_two => @now is none
    :rename => @now is not none
    :turn_down => @is_on_offer()
    :undo => not @back.is_empty()
    :redo => not @forward.is_empty()
    :reload => true
    :start_again => @now is not none and @back.is_empty()
  }
}

fn Homes.follow(edit self, step: Step, turn: Int) {
  match step {
    :file_two | :paste_two | :rename => {
      @back.push(@now)
      @forward.clear()
      if step != :rename { @now = turn }
    }
    :turn_down => @declined.add(@now else panic("the step was allowed"))
    :undo => @forward.push(replace(edit @now, @back.pop() else panic("the step was allowed")))
    :redo => @back.push(replace(edit @now, @forward.pop() else panic("the step was allowed")))
    :reload => (@back, @forward) = ([], [])
    :start_again => self = Homes {}
  }
}

fn perform(tab: BrowserTab, step: Step, turn: Int) {
  match step {
    :file_two => file_in_new_folder(tab, [1, 2], "Soups")
    :paste_two => paste(tab, "Soups\n https://soups.com/4\n https://soups.com/5", "Add to my list")
    :rename => {
      tab.click(css(".outline .name", showing: "Soups"))
      rename_selected(tab, "Soups {turn}")
    }
    :turn_down => tab.click("Not there: Pea soup")
    :undo => tab.click("Undo")
    :redo => tab.click("Redo")
    :reload => tab.reload()
    :start_again => {
      paste(tab, three_soups, "Replace my list")
      tab.reload()
    }
  }
}

test "however folders come and go, one is hidden exactly when it was itself turned down" {
  set_time_limit(240s)
  tab = tab_with(three_soups)
  tab.reload()
  steps = Step.all[..] + [Step.turn_down, :turn_down, :undo, :undo]
  var homes = Homes {}, rng = random.new(each(1, 2, 3))
  for turn in 0..30 {
    allowed = steps.filter(it => homes.allows(it))
    step = allowed[rng.below(allowed.size)]
    perform(tab, step, turn)
    homes.follow(step, turn)
    is_hidden = offers(tab).has(turned_down)
    expect tab.is_visible("Not there: Pea soup") == homes.is_on_offer()
    expect is_hidden == (homes.now is some(home) and homes.declined.has(home))
  }
}
