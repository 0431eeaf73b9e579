// The left pane: the outline, and a field to search it.
import icons { Icon }
import extra/tree_view
import extra/viewers/trees
import ./bookmark_views { SiteMark }
import ./desk
import ./drops
import ./item_dialogs
import ./outline_items { items_for }
import ./rules/address { site_of }
import ./rules/outline { top_id }
import ./selection
import ./selection_bar { SelectionBar }

live search = Text(selection.search.trim())
live items = items_for(desk.current.top, desk.index, @search)

pub view OutlinePane() {
  <section class="outline-pane" aria-label="Your bookmarks">
    <header>
      <input
        id="search"
        type="search"
        aria-label="Search the outline"
        placeholder="Search titles and addresses"
        value={selection.search}
        on.input={selection.set_search(value)}
      />
      <button
        class="ghost icon"
        aria-label="New folder"
        data-tip="New folder"
        on.click={item_dialogs.ask(:add_folder, top_id)}
      >
        <Icon name={icons.folder_plus}/>
      </button>
    </header>
    if @items.is_empty() {
      <p class="empty">
        if @search.is_empty() { "The outline is empty." } else { "Nothing matches that." }
      </p>
    }
    <Outline/>
    <SelectionBar/>
  </section>
}

view Outline() {
  // A search opens every folder, and leaves alone those that the person had open before it.
  var opened_in_search: (Text, List<Text>)? = none

  live open = if @search.is_empty() {
    selection.opened
      else desk.index.places.values().filter(it => it.is_catch_all).map(it => "{it.id}")
  } else if @opened_in_search is some((searched, ids)) and searched == @search {
    ids
  } else {
    desk.index.places.map((id, _) => "{id}")
  }

  live content = trees.from_items(@items)
  live selected = selection.id.map(id => "{id}")
  live tree = tree_view.tree(
    @content,
    selected: @selected,
    open: @open,
    selects_branches: true,
    on.select: selection.select(value.to_int()),
    on.open: if @search.is_empty() {
      selection.set_opened(value)
    } else {
      @opened_in_search = (@search, value)
    },
  )

  task open_under_pointer {
    restart on drops.target

    id = drops.target else return
    await sleep(900ms)
    position = trees.find(@tree.shown, "{id}") else return
    if @tree.row(position).is_open == false { @tree.toggle(position) }
  }

  <tree_view.Rows
    tree={@tree}
    label="Outline"
    class="outline"
    on.touchmove={if drops.held is not none { event.prevent_default() }}
  >
    view row(it) {
      id = it.id.to_int() else return
      <tree_view.TreeRow
        tree={@tree}
        row={it}
        data-item={it.id}
        class.held={drops.held == id}
        class.drop-target={drops.target == id}
        on.pointerdown={drops.press(id, event.handle)}
      >
        <RowText id={id} row={it}/>
      </tree_view.TreeRow>
    }
  </tree_view.Rows>
}

view RowText(id: Int, row: tree_view.Row) {
  <span class="row-text" class.is-folder={row.is_open is not none}>
    if desk.index.bookmarks.get(id) is some(filed) {
      <SiteMark address={filed.bookmark.address}/>
      <span class="name">{row.label}</span>
      <span class="site">{site_of(filed.bookmark.address)}</span>
    } else {
      <Icon
        name={
          if id == top_id {
            icons.inbox
          } else if row.is_open == true {
            icons.folder_open
          } else {
            icons.folder
          }
        }
        class="folder-icon"
      />
      <span class="name">{row.label}</span>
      <span class="count">{row.detail}</span>
    }
  </span>
}
