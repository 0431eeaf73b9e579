// The right pane, which has a tab for each stage of the tidying.
import widgets/tabs
import ./cleaned_panel { CleanedPanel }
import ./desk
import ./duplicates_panel { DuplicatesPanel }
import ./folders_panel { FoldersPanel }
import ./paste_dialog
import ./record_panel { RecordPanel }
import ./saving
import ./strays_panel { StraysPanel }

table Stage  | label: Str {
  folders    | "Folders"
  duplicates | "Duplicates"
  strays     | "Strays"
  removals   | "Removals"
  cleaned    | "Cleaned list"
}

var stage = Stage.folders

fn count_for(tab: Stage) -> Int {
  match tab {
    :folders => folders_panel.job_count
    :duplicates => duplicates_panel.groups.size
    :strays => desk.strays.size
    :removals => desk.current.removals.size
    :cleaned => 0
  }
}

pub view Workbench() {
  <section class="workbench" aria-label="Tidying">
    if desk.is_example {
      <p class="example">
        if saving.is_unreadable { <strong>"Your saved list couldn't be read. "</strong> }
        "These bookmarks are made up, for you to try things on. "
        <button class="link" on.click={paste_dialog.open()}>"Paste your own"</button>
      </p>
    }
    <tabs.Tabs
      id="stages"
      class="stages"
      aria-label="Stages"
      items={Stage.all}
      selected={@stage}
      on.select={@stage = value}
    >
      view label(tab) {
        <span data-stage={tab.name}>{tab.label}</span>
        if count_for(tab) > 0 { <span class="badge">{count_for(tab).with_commas()}</span> }
      }
    </tabs.Tabs>
    <tabs.Panel id="stages" class="stage" key={@stage}>
      <div class="stack">
        match @stage {
          :folders => <FoldersPanel/>
          :duplicates => <DuplicatesPanel/>
          :strays => <StraysPanel/>
          :removals => <RecordPanel/>
          :cleaned => <CleanedPanel/>
        }
      </div>
    </tabs.Panel>
  </section>
}
