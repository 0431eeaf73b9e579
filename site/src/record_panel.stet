// The record of every removal, from which a bookmark can be put back.
import browser
import fields
import icons { Icon }
import extra/data_table
import ./desk
import ./panel_views { AllDone, PanelHeading }
import ./rules/record { Removal }

data Entry { id: Int, title: Text, address: Text?, from: Text, why: Text }
Entry is fields.Fields

fn entry_for(removal: Removal) -> Entry {
  Entry {
    id: removal.id,
    title: removal.title(),
    address: removal.bookmark()?.address,
    from: removal.from,
    why: removal.why(),
  }
}

pub fn download_record() {
  Files.download(File([record.write(desk.current.removals)], "removals.txt"))
}

pub view RecordPanel() {
  is_empty = desk.current.removals.is_empty()

  <PanelHeading
    title="Record of removals"
    about="Every bookmark and folder that has left the list, the latest first."
  >
    <button disabled={is_empty} on.click={download_record()}>
      <Icon name={icons.download}/>"Download the record"
    </button>
  </PanelHeading>
  if is_empty { <AllDone text="Nothing has been removed."/> } else { <Removals/> }
}

view Removals() {
  live entries = desk.current.removals.reversed().map(removal => entry_for(removal))
  live columns = [
    data_table.column("title", "Removed", cell_class: "wrap", also_shows: ["address"]),
    data_table.column("from", "Was in", cell_class: "wrap"),
    data_table.column("why", "Why", cell_class: "wrap"),
    data_table.actions_column("Actions", width: 100),
  ]
  live table = data_table.table(@entries, entry => "{entry.id}", @columns)

  <div class="card stack">
    <data_table.Search table={@table}/>
    <data_table.Table table={@table} label="Removals">
      view cell(entry, field) {
        match field {
          "title" => <Removed entry={entry}/>
          "actions" => if entry.address is not none {
            <button
              class="small"
              aria-label="Put back {entry.title}"
              on.click={desk.apply(:put_back(entry.id))}
            >
              "Put back"
            </button>
          }
          else => <span class="fact note">{@table.cell_text(entry, field)}</span>
        }
      }
    </data_table.Table>
    <data_table.Footer table={@table}/>
  </div>
}

view Removed(entry: Entry) {
  <strong class="fact">
    if entry.address is none { <Icon name={icons.folder} class="folder-icon"/> }
    {entry.title}
  </strong>
  if entry.address is some(address) { <span class="address fact">{address}</span> }
}
