// The list of what may differ between two copies of a link, with its switches and the
// person's own tracking tags.
import icons { Icon }
import storage
import ./rules/address { Ignored, OwnTag, tracking_names, tracking_prefix }
import ./rules/own_tags { TagRefusal, add_tag, label_of }
import ./saving
import ./wording { tag_excuse }

// Use `change` on this and not `set`, which could erase a tag that another tab has just added.
live saved = storage.slot("ignored", Ignored {})
pub live ignored = @saved.value
pub live tags = @ignored.tags

pub view IgnoredParts() {
  <section class="ignored" aria-label="What's ignored">
    <p class="caption">"Tracking tags, always ignored"</p>
    <p class="tags">
      <code>"{tracking_prefix}…"</code>
      for name in tracking_names { <code>{name}</code> }
    </p>
    <OwnTags/>
    <p class="caption">"Also ignore, if you like"</p>
    <div class="row">
      <Switch
        label="http or https"
        is_on={@ignored.scheme}
        on.flip={@saved.change(it => it.scheme = value)}
      />
      <Switch
        label="A leading www."
        is_on={@ignored.www}
        on.flip={@saved.change(it => it.www = value)}
      />
      <Switch
        label="A slash that ends the path"
        is_on={@ignored.last_slash}
        on.flip={@saved.change(it => it.last_slash = value)}
      />
    </div>
  </section>
}

view OwnTags() {
  var name = ""
  var site = ""
  var refused: TagRefusal? = none

  // Every change to the list, its record or its choices goes through `saving.show_and_save`.
  fn add() {
    claim never uses saving.show_and_save

    (typed_name, typed_site) = (copy @name, copy @site)
    @saved.change(it => add_tag(edit it.tags, typed_name, typed_site)) catch refusal {
      @refused = refusal
      return
    }

    (@name, @site, @refused) = ("", "", none)
  }

  fn remove(tag: OwnTag) {
    claim never uses saving.show_and_save

    @saved.change(it => it.tags.retain(other => other != tag))
    @refused = none
  }

  <div class="own-tags" tabindex="-1">
    <p class="caption">"Your own tags, each for one site"</p>
    if not @tags.is_empty() {
      <ul>
        for tag in @tags key label_of(tag) {
          <li>
            <span>{label_of(tag)}</span>
            <button
              class="ghost icon small"
              aria-label="Remove {label_of(tag)}"
              on.click={remove(tag)}
            >
              <Icon name={icons.x}/>
            </button>
          </li>
        }
      </ul>
    }
    <form on.submit={add()} on.input={@refused = none}>
      <ExactField label="Tag name" example="aid" text={edit @name}/>
      <ExactField label="Site" example="booking.com" text={edit @site}/>
      <button>"Add tag"</button>
    </form>
    if @refused is some(refusal) {
      <p class="alert warning" role="alert">{tag_excuse(refusal)}</p>
    }
  </div>
}

// A phone mustn't capitalize or correct what's typed, since a tag has to match exactly.
view ExactField(label: Str, example: Str, edit text: Text) {
  <label>
    {label}
    <input
      autocomplete="off"
      autocapitalize="none"
      autocorrect="off"
      spellcheck="false"
      placeholder="e.g. {example}"
      value={edit @text}
    />
  </label>
}

view Switch(label: Str, is_on: Bool, on.flip: Bool) {
  <label>
    <input type="checkbox" role="switch" checked={is_on} on.change={on.flip(checked)}/>{label}
  </label>
}
