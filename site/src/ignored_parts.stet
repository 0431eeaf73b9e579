// The list of what may differ between two copies of a link, with its switches.
import storage
import ./rules/address { Ignored, tracking_names, tracking_prefix }

live saved = storage.slot("ignored", Ignored {})
pub live ignored = @saved.value
pub live own_tags = @ignored.tags

pub view IgnoredParts() {
  <section class="ignored" aria-label="What's ignored">
    <p class="caption">"Tracking tags, always ignored"</p>
    <p class="tags">
      <code>"{tracking_prefix}…"</code>
      for name in tracking_names { <code>{name}</code> }
    </p>
    <p class="caption">"Also ignore, if you like"</p>
    <div class="row">
      <Switch
        label="http or https"
        is_on={@ignored.scheme}
        on.flip={@saved.set(Ignored { ..@ignored, scheme: value })}
      />
      <Switch
        label="A leading www."
        is_on={@ignored.www}
        on.flip={@saved.set(Ignored { ..@ignored, www: value })}
      />
      <Switch
        label="A slash that ends the path"
        is_on={@ignored.last_slash}
        on.flip={@saved.set(Ignored { ..@ignored, last_slash: value })}
      />
    </div>
  </section>
}

view Switch(label: Str, is_on: Bool, on.flip: Bool) {
  <label>
    <input type="checkbox" role="switch" checked={is_on} on.change={on.flip(checked)}/>{label}
  </label>
}
