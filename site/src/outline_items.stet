// Turns the outline into the items that a tree draws.
import text_search
import extra/viewers/trees
import ./rules/catalog { Catalog }
import ./rules/outline { Folder, Item, top_id }

// The bookmarks that are in no folder are gathered in a last branch, so that hundreds of them don't
// push the folders apart.
pub fn items_for(top: Folder, index: Catalog, search: Str) -> List<trees.Item> {
  all = top.items.filter_map(item => item_for(item, index, search))
  var items = all.filter(item => item.is_branch)
  loose = all.filter(item => not item.is_branch)
  if not loose.is_empty() {
    items.push(trees.Item {
      id: "{top_id}",
      label: "Not in a folder",
      detail: loose.size.with_commas(),
      children: loose,
    })
  }

  items
}

// Returns none for an item that the search hides. A folder whose name matches shows all it holds.
fn item_for(item: Item, index: Catalog, search: Str) -> trees.Item? {
  match item {
    :bookmark(it) => {
      if not matches(it.title, search) and not matches(it.address, search) { return none }
      trees.Item { id: "{it.id}", label: it.label() }
    }
    :folder(it) => {
      is_match = matches(it.name, search)
      children =
        it.items.filter_map(child => item_for(child, index, if is_match { "" } else { search }))
      if not is_match and children.is_empty() { return none }
      place = index.places[it.id]
      trees.Item {
        id: "{it.id}",
        label: it.name,
        detail: place.count.with_commas(),
        children,
        is_branch: true,
      }
    }
  }
}

fn matches(text: Str, search: Str) -> Bool {
  search.is_empty() or text_search.contains(text, search)
}
