import icons { Icon }
import extra/panes { Pane, Panes }
import ./cleaned_panel { CleanedPanel }
import ./desk
import ./outline_pane { OutlinePane }

const side_by_side: List<Pane> = [
  Pane { label: "Outline pane", size: 430, least: 280 },
  Pane { label: "Workbench", least: 420 },
]

const stacked: List<Pane> = [
  Pane { label: "Outline pane", size: 300, least: 160, collapses: true },
  Pane { label: "Workbench", least: 60 },
]

const narrow_window = "(max-width: 860px)"

var is_narrow = Window.matches_media(narrow_window)

task follow_width {
  loop {
    await Window.wait_for(["resize"])
    @is_narrow = Window.matches_media(narrow_window)
  }
}

view Page() {
  <div class="app">
    <TopBar/>
    <main>
      <Panes
        key={@is_narrow}
        panes={if @is_narrow { stacked } else { side_by_side }}
        is_stacked={@is_narrow}
      >
        view pane(position) {
          if position == 0 { <OutlinePane/> } else { <CleanedPanel/> }
        }
      </Panes>
    </main>
  </div>
}

view TopBar() {
  bookmarks = desk.index.bookmarks.size.with_noun("bookmark", "bookmarks")
  folders = desk.index.folders().size.with_noun("folder", "folders")

  <header class="top-bar">
    <span class="ribbon"><Icon name={icons.sparkles}/></span>
    <hgroup>
      <h1>"Bookmark Folder Tidier"</h1>
      <p id="totals">"{bookmarks}, {folders}"</p>
    </hgroup>
  </header>
}
