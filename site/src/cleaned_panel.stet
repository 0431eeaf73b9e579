// The tidied list, to take away.
import extra/code_view
import ./desk
import ./rules/indented
import ./rules/lines { flatten }

pub view CleanedPanel() {
  live text = indented.write(flatten(desk.current.top))

  <code_view.Code text={@text} title="bookmarks.txt" line_numbers={false}/>
}
