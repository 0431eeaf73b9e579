// The tidied list, to take away.
import browser
import icons { Icon }
import extra/code_view
import ./desk
import ./panel_views { PanelHeading }
import ./record_panel { download_record }
import ./rules/browser_file
import ./rules/indented
import ./rules/lines { flatten }
import ./selection

fn start_over() {
  desk.erase()
  selection.clear()
}

pub view CleanedPanel() {
  live text = indented.write(flatten(desk.current.top))

  <PanelHeading
    title="Your cleaned list"
    about="Every bookmark that you brought is either in this list or in the record of removals."
  />
  <Tally/>
  <div class="row">
    <button class="primary" on.click={Files.download(File([@text], "bookmarks.txt"))}>
      <Icon name={icons.download}/>"Download the list"
    </button>
    <button
      on.click={Files.download(File([browser_file.write(desk.current.top)], "bookmarks.html"))}
    >
      <Icon name={icons.globe}/>"Download for a browser to import"
    </button>
    <button disabled={desk.current.removals.is_empty()} on.click={download_record()}>
      <Icon name={icons.scroll_text}/>"Download the record"
    </button>
    if not desk.is_example {
      <button class="ghost end" on.click={start_over()}>"Clear my list"</button>
    }
  </div>
  <code_view.Code text={@text} title="bookmarks.txt" line_numbers={false}/>
}

view Tally() {
  removals = desk.current.removals
  kept = desk.index.bookmarks.size
  copies = removals.count(it => it.what is :bookmark(_, :same_link(_, _)))
  deleted = removals.count(it => it.what is :bookmark(_, :deleted))

  <dl class="card tally">
    <div><dt>"brought in"</dt><dd>{(kept + copies + deleted).with_commas()}</dd></div>
    <div data-sign="−"><dt>"removed as copies"</dt><dd>{copies.with_commas()}</dd></div>
    <div data-sign="−"><dt>"deleted by hand"</dt><dd>{deleted.with_commas()}</dd></div>
    <div data-sign="="><dt>"kept"</dt><dd>{kept.with_commas()}</dd></div>
  </dl>
}
