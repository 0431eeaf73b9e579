// The small pieces that show a bookmark, wherever it appears.
import ./rules/clues { site_of }

// Stands in for a site's icon, since fetching that would tell the site what has been saved.
pub view SiteMark(address: Str) {
  site = site_of(address)
  name = site.split('.').list().max_by(part => part.size) else ""
  hue = name.bytes.sum(byte => Int(byte)) * 47 % 360

  <span
    class="site-mark"
    aria-hidden="true"
    data-letter={name.first_chars(1)}
    style.--hue={hue}
  ></span>
}
