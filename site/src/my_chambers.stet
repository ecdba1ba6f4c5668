// The part of the atlas that lists the chambers that the player has built or been sent.
import browser
import icons { Icon }
import widgets/dialog
import ./atlas { Door }
import ./progress
import ./rules/built
import ./rules/layout { Layout }
import ./rules/library { Label }
import ./rules/link { Design }
import ./rules/temple { Chamber }
import ./sharing

pub view MyChambers(on.choose: Chamber) {
  fn choose(layout: Layout) {
    if progress.open_built(layout) is some(chamber) { on.choose(chamber) }
  }

  <section class="my-chambers" aria-label="My chambers">
    <h3>"My chambers"</h3>
    if progress.my_chambers.labels.is_empty() {
      <p class="muted">"Chambers that you build in the workshop, or are sent, are kept here."</p>
    }
    <ul tabindex="-1">
      for layout, label in progress.my_chambers.labels {
        <Card layout={layout} label={label} on.choose={choose(layout)}/>
      }
    </ul>
  </section>
}

view Card(layout: Layout, label: Label, on.choose) {
  // The link, once it's been asked for, and whether the browser copied it.
  var sent: (Text, Bool)? = none

  action copy_link() {
    restart if running

    address = sharing.link_to(Design { name: label.name, layout })
    @sent = (address, await Clipboard.write(address))
  }

  action ask_to_delete() {
    skip if running

    (doomed, par) = (copy layout, label.par)
    detail = "Your best in it and any run under way will go too."
    if await dialog.confirm(
      "Delete “{label.name}”?",
      detail: detail,
      accept: "Delete",
      is_destructive: true,
    ) {
      progress.delete(doomed, par)
    }
  }

  <li>
    <Door label={label.name} chamber={built.unjudged(layout, label.par)} on.choose={on.choose()}/>
    <div class="buttons">
      <button class="small" aria-label="Copy link to {label.name}" on.click={copy_link()}>
        <Icon name={icons.link}/>"Copy link"
      </button>
      <button class="small" aria-label="Delete {label.name}" on.click={ask_to_delete()}>
        <Icon name={icons.trash}/>"Delete"
      </button>
    </div>
    if @sent is some((address, is_copied)) {
      <div class="address">
        <textarea
          readonly
          aria-label="Link to {label.name}"
          value={address}
          on.mount={offer(element)}
        ></textarea>
        <small role="status">
          if is_copied { "Copied." } else { "Copy this link by hand." }
        </small>
      </div>
    }
  </li>
}

fn offer(field: HTMLTextAreaElement) {
  field.focus()
  field.select()
  field.scroll_into_view(block: :nearest)
}
