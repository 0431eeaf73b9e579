import icons { Icon }
import extra/panes { Pane, Panes }
import widgets/shortcuts
import widgets/toasts
import widgets/tooltips
import ./desk
import ./drops { DragCard }
import ./history
import ./item_dialogs { ItemDialogs }
import ./outline_pane { OutlinePane }
import ./paste_dialog
import ./rules/changes
import ./rules/library { Library }
import ./saving
import ./selection
import ./workbench { Workbench }

// An edit that's refused may be half done, so no handler goes around `changed`, which edits a copy.
claim never uses Library.merge except [changes.changed]
claim never uses Library.keep_only except [changes.changed]
claim never uses Library.move except [changes.changed]
claim never uses Library.file except [changes.changed]
claim never uses Library.rename except [changes.changed]
claim never uses Library.add_folder except [changes.changed]
claim never uses Library.delete except [changes.changed]
claim never uses Library.put_back except [changes.changed]

const side_by_side: List<Pane> = [
  Pane { label: "Outline pane", size: 430, least: 280 },
  Pane { label: "Workbench", least: 690 },
]

const narrow_window = "(max-width: 980px)"

type Shortcut = undo | redo | search

const commands: List<shortcuts.Command<Shortcut>> = [
  shortcuts.Command { id: Shortcut.undo, label: "Undo", keys: "mod+z" },
  shortcuts.Command { id: Shortcut.redo, label: "Redo", keys: "mod+shift+z" },
  shortcuts.Command { id: Shortcut.search, label: "Search", keys: "/" },
]

var is_narrow = Window.matches_media(narrow_window)

task follow_width {
  loop {
    await Window.wait_for(["resize"])
    @is_narrow = Window.matches_media(narrow_window)
  }
}

view Page() {
  var listener = shortcuts.Listener()

  <div
    class="app"
    on.keydown={match @listener.press(event, commands) {
      some(:undo) => history.step_back()
      some(:redo) => history.step_forward()
      some(:search) => Window.focus("search")
      none => {}
    }}
  >
    <TopBar/>
    if saving.is_behind { <BehindNotice/> }
    <main>
      if @is_narrow {
        <OnePaneAtATime/>
      } else {
        <Panes panes={side_by_side}>
          view pane(position) {
            if position == 0 { <OutlinePane/> } else { <Workbench/> }
          }
        </Panes>
      }
    </main>
    <DragCard/>
    <ItemDialogs/>
    <paste_dialog.PasteDialog/>
    <toasts.ToastList/>
    <tooltips.Tooltips/>
  </div>
}

view OnePaneAtATime() {
  <div class="one-pane">
    if selection.is_in_front { <OutlinePane/> } else { <Workbench/> }
    <nav class="segmented" aria-label="Panes">
      <button aria-pressed={selection.is_in_front} on.click={selection.set_in_front(true)}>
        <Icon name={icons.list_tree}/>"Browse"
      </button>
      <button aria-pressed={not selection.is_in_front} on.click={selection.set_in_front(false)}>
        <Icon name={icons.sparkles}/>"Tidy"
      </button>
    </nav>
  </div>
}

view BehindNotice() {
  <div class="alert warning behind" role="alert">
    <p>
      <strong>"The list has changed in another tab."</strong>
      " Nothing that you do here is saved. To keep what's shown, download it under Cleaned list. "
      "Then reload to see the saved list."
    </p>
  </div>
}

view TopBar() {
  <header class="top-bar">
    <span class="ribbon"><Icon name={icons.sparkles}/></span>
    <hgroup>
      <h1>"Bookmark Folder Tidier"</h1>
      <p id="totals">{desk.index.totals(desk.chosen.left)}</p>
    </hgroup>
    <button
      class="ghost icon"
      aria-label="Undo"
      data-tip="Undo"
      disabled={not history.can_undo}
      on.click={history.step_back()}
    >
      <Icon name={icons.undo_2}/>
    </button>
    <button
      class="ghost icon"
      aria-label="Redo"
      data-tip="Redo"
      disabled={not history.can_redo}
      on.click={history.step_forward()}
    >
      <Icon name={icons.redo_2}/>
    </button>
    <button class.primary={desk.is_example} on.click={paste_dialog.open()}>
      <Icon name={icons.clipboard_paste} class="wide-only"/>"Paste a list"
    </button>
  </header>
}
