// A plain model of every edit, on a flat list of rows. The claims allow an edit to be refused, or
// to put things in the wrong folder, so this says just what each one does and what it records.
import json
import sim
import ./address { Ignored }
import ./changes { Change, Move, changed }
import ./filing { Destination }
import ./helpers { library_of, outline_of }
import ./library { Library }

// A folder has no address, and the top level's id is 0.
data Row { id: Int, parent: Int, title: Text, address: Text? = none }
data Gone { row: Row, from: Text, why: Text, merged_into: Int? = none }
data Model { rows: List<Row> = [], record: List<Gone> = [], last_id: Int = 0 }

fn Model.row(self, id: Int) -> Row? { @rows.first_where(row => row.id == id) }

fn Model.inside(self, id: Int) -> List<Row> { @rows.filter(row => row.parent == id) }

fn Model.below(self, id: Int) -> List<Row> { @inside(id).flat_map(row => [row] + @below(row.id)) }

fn Model.path(self, id: Int) -> Text {
  row = @row(id) else return "Top level"
  if row.parent == 0 { row.title } else { "{@path(row.parent)} › {row.title}" }
}

fn Model.as_text(self, id: Int = 0, margin: Str = "") -> Text {
  var text = ""
  for row in @inside(id) {
    text.add("{margin}{row.title}{row.address.map(address => " | {address}") else ""}\n")
    text.add(@as_text(id: row.id, margin: "{margin}  "))
  }

  text
}

fn Model.can_hold(self, folder: Int, id: Int) -> Bool {
  folder != id and not @below(id).any(row => row.id == folder)
}

fn Model.add(edit self, parent: Int, title: Text, address: Text?) {
  @last_id += 1
  @rows.push(Row { id: @last_id, parent, title, address })
}

fn Model.put(edit self, row: Row, parent: Int) {
  @rows.retain(other => other.id != row.id)
  @rows.push(Row { ..row, parent })
}

fn Model.remove(edit self, id: Int, before: Model, why: Text, merged_into: Int? = none) {
  row = before.row(id) else panic("only a row that was there is removed")
  @rows.retain(other => other.id != id)
  @record.push(Gone { row, from: before.path(row.parent), why, merged_into })
}

fn Model.pour(edit self, source: Int, target: Int, before: Model) {
  @remove(source, before, "Folder merged into {before.path(target)}", merged_into: target)
  for row in @inside(source) {
    twin = @inside(target).first_where(
      other => other.address is none and other.title.lower_ascii() == row.title.lower_ascii()
    )
    if row.address is none and twin is some(folder) {
      @pour(row.id, folder.id, before)
    } else {
      @put(row, target)
    }
  }
}

fn Model.merged(self, source: Int, target: Int) -> Model? {
  if @row(source) is none or not @can_hold(target, source) { return none }
  var after = self
  after.pour(source, target, self)
  joined = after.record[@record.size..].filter_map(gone => gone.merged_into)
  for row in after.below(0) {
    first = after.inside(row.parent)
      .first_where(other => other.address == row.address and other.title == row.title)
    if row.address is not none and joined.has(row.parent) and first != row {
      after.remove(row.id, self, "Exact copy of one kept in {after.path(row.parent)}")
    }
  }

  after
}

fn Model.with_only(self, kept: Row) -> Model? {
  address = try kept.address
  var after = self
  for row in @below(0) {
    if row == kept or (row.address else "").trim_suffix(tag) != address.trim_suffix(tag) {
      continue
    }

    how = if row.address == address { "Exact copy of one" } else { "Same link as {address}," }
    after.remove(row.id, self, "{how} kept in {@path(kept.parent)}")
  }

  after
}

fn Model.without(self, row: Row) -> Model? {
  if @below(row.id).any(it => it.address is not none) { return none }
  var after = self
  why = if row.address is none { "Empty folder deleted" } else { "Deleted by hand" }
  for it in [row] + @below(row.id) { after.remove(it.id, self, why) }
  after
}

fn Model.filed(self, ids: [Int], destination: Destination) -> Model? {
  if ids.any(id => @row(id)?.address is none) { return none }
  chosen = @below(0).filter(row => ids.has(row.id))
  var after = self
  folder = match destination {
    :existing(id) => id
    :named(" " | "Misc") => return none
    :named(name) => {
      twin = @inside(chosen[0].parent)
        .first_where(row => row.address is none and row.title.lower_ascii() == name.lower_ascii())
      if twin is none { after.add(chosen[0].parent, name, none) }
      twin?.id else after.last_id
    }
  }

  for row in chosen { after.put(row, folder) }
  after
}

fn Model.heir(self, folder: Int) -> Int {
  gone = @record.first_where(it => it.row.id == folder) else return folder
  if gone.merged_into is some(target) { @heir(target) } else { 0 }
}

// Returns none for a change that should be refused.
fn Model.changed(self, change: Change) -> Model? {
  var after = self
  match change {
    :merge(sources, target) => {
      for source in sources { after = try after.merged(source, target) }
    }
    :keep_only(ids, _) => after = try @with_only(try @row(ids[0]))
    :move(moves) => {
      for move in moves {
        if not after.can_hold(move.folder, move.id) { return none }
        after.put(try after.row(move.id), move.folder)
      }
    }
    :file(ids, destination) => after = try @filed(ids, destination)
    :rename(id, name) =>
      after.rows = @rows.map(row => if row.id == id { Row { ..row, title: name } } else { row })
    :add_folder(name, parent) => after.add(parent, name, none)
    :delete(ids) => {
      for id in ids { after = try after.without(try after.row(id)) }
    }
    :put_back(id) => {
      row = (try @record.first_where(gone => gone.row.id == id)).row
      if row.address is none { return none }
      after.record.retain(gone => gone.row.id != id)
      after.put(row, @heir(row.parent))
    }
  }

  after
}

const tag = "?gclid=1"

// With so few names and addresses, folders often join and bookmarks are often copies.
fn drawn_name() -> Text { sim.one_of(["A", "a", "B"]) }

fn Model.fill(edit self, folder: Int, levels: Int) {
  for _ in 0..Sim.below(4) {
    if levels > 0 and Sim.below(3) > 0 {
      @add(folder, drawn_name(), none)
      @fill(@last_id, levels - 1)
    } else {
      @add(folder, drawn_name(), "https://a.com/{sim.one_of(["x", "X"])}{sim.one_of(["", tag])}")
    }
  }
}

type Kind = merge | keep_only | move | file | rename | add_folder | delete | put_back

fn Model.drawn_change(self, kind: Kind) -> Change {
  folders = @rows.filter(row => row.address is none).map(row => row.id)
  if folders.is_empty() { return :add_folder(drawn_name(), 0) }
  ids = List.filled_by(1 + Sim.below(2), _ => 1 + Sim.below(@last_id))
  match kind {
    :merge => :merge(ids.map(_ => sim.one_of(folders)), sim.one_of(folders))
    :keep_only => :keep_only([ids[0]], Ignored {})
    :move => :move(ids.map(id => Move { id, folder: sim.one_of(folders + [0]) }))
    :file => {
      links = @rows.filter(row => row.address is not none).map(row => row.id) + [ids[0]]
      destination = sim.one_of([
        Destination.existing(sim.one_of(folders)),
        :named(drawn_name()),
        :named(sim.one_of(["C", " ", "Misc"])),
      ])
      :file(List.filled_by(1 + Sim.below(4), _ => sim.one_of(links)), destination)
    }
    :rename => :rename(sim.one_of(folders), drawn_name())
    :add_folder => :add_folder(drawn_name(), sim.one_of(folders + [0]))
    :delete => :delete(ids)
    :put_back => :put_back(sim.one_of(@record.map(gone => gone.row.id) + [ids[0]]))
  }
}

test "each edit is accepted, done and recorded just as the model says" (kinds: List<Kind>) {
  var model = Model {}
  for _ in 0..3 { model.fill(0, 3) }
  var real = library_of(model.as_text())
  for kind in [Kind.merge] + kinds.first_items(12) {
    change = model.drawn_change(kind)
    expected = model.changed(change)
    actual: Library? = some(changed(real, change)) catch _ { none }
    expect (actual is none) == (expected is none)
    model = expected else continue
    real = actual else continue
    expect outline_of(real) == model.as_text().trim_end()
    expect real.removals.map(it => (it.id, it.title(), it.bookmark()?.address, it.from, it.why()))
      == model.record.map(it => (it.row.id, it.row.title, it.row.address, it.from, it.why))
  }

  expect json.decode<Library>(json.encode_deep(real)) == real
}
