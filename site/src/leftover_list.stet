// The strays that have no suggestion on offer, which can be ticked and then filed or left together.
import fields
import text_search
import extra/data_table
import ./bookmark_views { SiteMark }
import ./desk
import ./item_dialogs { FolderDialog, NewFolderDialog }
import ./left_in_place { AskAgainButton, LeaveButton }
import ./rules/address { site_of }
import ./rules/homes { Verdict }
import ./rules/outline { Bookmark }

// `label` names the row's tick box.
pub type Leftover { id: Int, title: Text, address: Text, label: Text, why: Text }
pub Leftover is fields.Fields

pub fn Leftover.of(stray: Bookmark, verdict: Verdict) -> Leftover {
  Leftover {
    id: stray.id,
    title: stray.title,
    address: stray.address,
    label: stray.label(),
    why: why_not(verdict),
  }
}

fn Leftover.stray(self) -> Bookmark { Bookmark { id: @id, title: @title, address: @address } }

// Another list has the same ids, so an id alone would pass a tick on to a different bookmark.
fn Leftover.row_id(self) -> Text { "{@id} {@address} {@title}" }

fn Leftover.matches(self, filter: Str) -> Bool {
  filter.is_empty()
    or text_search.contains(@title, filter)
    or text_search.contains(@address, filter)
}

table why_not(verdict: Verdict) -> Str {
  :home(_) => "You turned the suggestion down"
  :split   => "The evidence points to more than one folder"
  :weak    => "Too little evidence"
}

pub view LeftoverList(leftovers: List<Leftover>) {
  // The table's own search would clear every tick, and not just those of the rows that it hides.
  var filter = ""
  live matching = leftovers.filter(it => it.matches(@filter.trim()))
  live columns = [data_table.column("label", "Bookmark", sortable: false, cell_class: "wrap")]
  live table =
    data_table.table(@matching, it => it.row_id(), @columns, is_paged: false, selectable: true)
  live ticked = @table.selected_rows().map(it => it.stray())

  <article class="card stack">
    <h3>"No suggestion for {leftovers.size.with_noun("stray", "strays")}"</h3>
    <div class="row">
      <input
        type="search"
        aria-label="Filter by title or address"
        placeholder="Filter by title or address"
        value={edit @filter}
      />
      <button on.click={@table.select_all()}>"Tick all"</button>
      <span class="muted ticked" role="status">"{@ticked.size.with_commas()} ticked"</span>
    </div>
    <TickedButtons ticked={@ticked}/>
    <data_table.Table
      table={@table}
      label="Leftovers"
      empty="Nothing matches that."
      cards={false}
      style.max-height="70vh"
    >
      view cell(leftover, _) { <LeftoverCell leftover={leftover}/> }
    </data_table.Table>
  </article>
}

type FilingQuestion = folder | new_folder

view TickedButtons(ticked: List<Bookmark>) {
  var asked: FilingQuestion? = none

  // The question was about the rows that were ticked then, which another tab may have changed.
  task close_when_outdated {
    restart on ticked

    @asked = none
  }

  <fieldset class="row" aria-label="The ticked rows" disabled={ticked.is_empty()}>
    <button on.click={@asked = :folder}>"File in a folder…"</button>
    <button on.click={@asked = :new_folder}>"File in a new folder…"</button>
    <button on.click={desk.choose(it => it.leave(ticked))}>"Leave them here"</button>
  </fieldset>

  count = ticked.size.with_noun("bookmark", "bookmarks")

  match @asked {
    some(:folder) => <FolderDialog
      title="File {count} in…"
      places={desk.index.folders().filter(place => not place.is_catch_all)}
      on.pick={desk.tidy(:file(ticked.map(it => it.id), :existing(value)))}
      on.close={@asked = none}
    />
    some(:new_folder) => <NewFolderDialog
      title="File {count} in a new folder"
      strays={ticked}
      on.close={@asked = none}
    />
    none => {}
  }
}

view LeftoverCell(leftover: Leftover) {
  stray = leftover.stray()

  <div class="unplaced" data-stray={stray.id}>
    <div class="about">
      <strong>{stray.label()}</strong>
      <span class="details muted">
        <span class="site"><SiteMark address={stray.address}/>{site_of(stray.address)}</span>
        <small>{leftover.why}</small>
      </span>
    </div>
    <div class="row">
      <button
        class="small"
        aria-label="Choose a folder for {stray.label()}"
        on.click={item_dialogs.ask(:move_stray, stray.id)}
      >
        "Choose a folder"
      </button>
      <LeaveButton stray={stray} class="small ghost"/>
      <AskAgainButton bookmark={stray} class="small ghost"/>
    </div>
  </div>
}
