// Shows each link that's saved more than once, and lets the person pick the copy to keep.
import ./bookmark_views { MarkedAddress, Whereabouts }
import ./desk
import ./ignored_parts { IgnoredParts }
import ./panel_views { AllDone, PanelHeading }
import ./rules/duplicates { Group, groups_of }
import ./rules/outline { Bookmark }

pub live groups = groups_of(desk.index.bookmarks.values(), ignored_parts.ignored)
live unsettled = @groups.filter(group => staying_in(group).size < group.copies.size)
live keepers = @unsettled.flat_map(group => staying_in(group))
live spare_count = @unsettled.sum(group => group.copies.size) - @keepers.size

fn staying_in(group: Group) -> List<Int> {
  desk.chosen.staying(group, desk.index, ignored_parts.tags)
}

fn choose(group: Group, chosen: [Bookmark]) { desk.choose(it => it.keep(group, chosen)) }

fn keep_only(ids: [Int]) { desk.tidy(:keep_only(ids, ignored_parts.ignored)) }

pub view DuplicatesPanel() {
  <PanelHeading
    title="The same link, in disguise"
    about="These addresses match in every character, apart from the parts that are struck out."
  >
    if @spare_count > 0 {
      <button class="primary" on.click={keep_only(@keepers)}>
        "Remove {@spare_count.with_noun("spare copy", "spare copies")}"
      </button>
    }
  </PanelHeading>
  <IgnoredParts/>
  if @groups.is_empty() { <AllDone text="No link is saved twice."/> }
  <div>
    for group in @groups key group.id() row_height 220 {
      <div class="card-row"><Copies group={group}/></div>
    }
  </div>
}

view Copies(group: Group) {
  keeper = desk.chosen.keeper_of(group, desk.index, ignored_parts.tags)
  staying = staying_in(group)
  name = group.copies[0].bookmark.label()

  <article class="card stack">
    <fieldset aria-label="Copies of {name}">
      for filed in group.copies key filed.bookmark.id {
        bookmark = filed.bookmark
        stays = staying.has(bookmark.id)
        <label class="choice">
          <input
            type="radio"
            name="copies-{group.id()}"
            checked={keeper == bookmark.id}
            on.change={choose(group, [bookmark])}
          />
          <span class="copy">
            <span class="top-line">
              <strong>{bookmark.label()}</strong><Whereabouts folder={filed.folder}/>
              if desk.chosen.is_left_in_place(filed, desk.index) {
                <span class="badge">"Left in place"</span>
              }
            </span>
            <MarkedAddress address={bookmark.address} ignored={ignored_parts.ignored}/>
          </span>
          <span class="badge fate" class.success={stays}>
            if stays { "Stays" } else { "Goes" }
          </span>
        </label>
      }
    </fieldset>
    if group.is_doubtful(ignored_parts.tags) {
      <p class="doubt muted">
        "A title here may hold part of an address, so these could be different pages. "
        "They all stay unless you pick one."
      </p>
    }
    <footer class="card-footer">
      <label class="keep-all">
        <input
          type="radio"
          name="copies-{group.id()}"
          aria-label="Keep them all: {name}"
          checked={keeper is none}
          on.change={choose(group, group.bookmarks())}
        />
        "Keep them all"
      </label>
      <button
        aria-label="Remove the rest: {name}"
        disabled={staying.size == group.copies.size}
        on.click={keep_only(staying)}
      >
        "Remove the rest"
      </button>
    </footer>
  </article>
}
