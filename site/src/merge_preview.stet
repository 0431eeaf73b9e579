// Shows the folder that a merge would leave, colored by where its bookmarks come from.
import icons { Icon }
import ./desk
import ./rules/catalog { Catalog, Place }
import ./rules/changes { Change, changed }
import ./wording { excuse, merge_effects }

// `shares` has the number of this folder's own bookmarks that came from each of the merged ones.
data Branch { key id: Int, name: Text, depth: Int, shares: List<Int> }
type Outcome = merged(branches: List<Branch>, effects: Text) | refused(Text)

fn merge_of(folders: [Place], target: Int) -> Change {
  :merge(folders.map(place => place.id).filter(id => id != target), target)
}

fn outcome_of(folders: [Place], target: Int) -> Outcome {
  library = changed(desk.current, merge_of(folders, target)) catch refusal {
    return :refused(excuse(refusal))
  }

  effects = merge_effects(library.removals_since(desk.current), folders.size - 1)
  :merged(branches_of(Catalog.of(library.top), folders, target), effects)
}

fn branches_of(after: Catalog, folders: [Place], target: Int) -> List<Branch> {
  top_depth = after.places[target].trail.size
  var branches = Map<Int, Branch>()
  for id, place in after.places {
    if not place.trail.has(target) { continue }
    shares = List.filled(folders.size, 0)
    branches[id] = Branch { id, name: place.name, depth: place.trail.size - top_depth, shares }
  }

  for id, filed in after.bookmarks {
    was_in = desk.index.bookmarks[id].folder
    origin = folders.find_last_where(place => desk.index.is_within(was_in, place.id)) else continue
    branches[filed.folder].shares[origin] += 1
  }

  branches.values()
}

fn hue_for(origin: Int) -> Int { (185 + origin * 235) % 360 }

pub view MergePreview(folders: List<Place>, target: Int, on.choose: Int) {
  live outcome = outcome_of(folders, target)

  <div class="merge">
    <fieldset>
      <legend class="caption">"Which one stays?"</legend>
      for origin, place in folders {
        <label class="choice" style.--hue={hue_for(origin)}>
          <input
            type="radio"
            name="home-{folders[0].id}"
            aria-label="Keep the folder {place.path}"
            checked={place.id == target}
            on.change={on.choose(place.id)}
          />
          <span class="path">{place.path}</span>
          <span class="share">{place.count.with_commas()}</span>
        </label>
      }
    </fieldset>
    <Icon name={icons.arrow_right} class="arrow"/>
    match @outcome {
      :merged(branches, _) => <Branches branches={branches}/>
      :refused(why) => <p class="alert warning">{why}</p>
    }
  </div>
  if @outcome is :merged(_, effects) {
    <footer class="card-footer">
      <span class="effects">{effects}</span>
      <button
        class="primary"
        aria-label="Merge these folders like {folders[0].name}"
        on.click={desk.apply(merge_of(folders, target))}
      >
        <Icon name={icons.merge}/>"Merge these"
      </button>
    </footer>
  }
}

view Branches(branches: List<Branch>) {
  fullest = max(branches.map(branch => branch.shares.sum()).max() else 0, 1)

  <div>
    <p class="caption">"After the merge"</p>
    for branch in branches {
      <div class="branch">
        <span class="name" style.padding-inline-start="{branch.depth}rem">
          <Icon name={icons.folder} class="folder-icon"/>{branch.name}
        </span>
        <span class="bar">
          for origin, count in branch.shares key origin {
            if count > 0 {
              <span
                class="share"
                style.--hue={hue_for(origin)}
                style.width="{100 * count / fullest}%"
              >
                "{count}"
              </span>
            }
          }
        </span>
      </div>
    }
  </div>
}
