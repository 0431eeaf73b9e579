// The pieces that every panel of the workbench shares.
import icons { Icon }

pub view PanelHeading(title: Str, about: Str, children: view()) {
  <header>
    <hgroup><h2>{title}</h2><p>{about}</p></hgroup>
    children()
  </header>
}

pub view AllDone(text: Str) {
  <p class="all-done"><Icon name={icons.circle_check}/><span>{text}</span></p>
}
