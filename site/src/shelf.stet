// The other plugins, in the order that they're loaded, each with its switch.
import icons { Icon }
import extra/sortable { Sortable }
import ./manifest
import ./manifest_dialog { ManifestDialog }
import ./parts { tint }
import ./plugin { Plugin }
import ./samples
import ./session

pub view Shelf() {
  var editing: Plugin? = none
  var is_adding = false

  <section aria-label="Other plugins">
    <header>
      <h2>"Other plugins"</h2>
      <button class="ghost small" disabled={session.loaded.size < 2} on.click={session.shuffle()}>
        <Icon name={icons.shuffle}/>"Shuffle"
      </button>
    </header>
    <Sortable
      items={session.loaded}
      id={one => one.id}
      name={one => "the {one.name} plugin"}
      label="Load order"
      class="shelf"
      by_handle_only
      on.move={session.reorder(value)}
    >
      view row(one) {
        <Switch of={one}/>
        <button
          class="ghost icon small"
          aria-label="Edit {one.name}'s manifest"
          data-tip="Edit or remove"
          on.click={@editing = one}
        >
          <Icon name={icons.pencil}/>
        </button>
      }
    </Sortable>
    <p class="hint">"They load from top to bottom. Any order gives the same menus."</p>
    <button class="small add" on.click={@is_adding = true}>
      <Icon name={icons.plus}/>"Add a plugin"
    </button>
  </section>
  if @is_adding {
    <ManifestDialog
      title="Another plugin"
      slot={:added}
      start={samples.template}
      on.close={@is_adding = false}
    />
  }
  if @editing is some(one) {
    <ManifestDialog
      title="{one.name}'s manifest"
      slot={:other(one.id)}
      start={manifest.write(one)}
      on.close={@editing = none}
    />
  }
}

view Switch(of: Plugin) {
  <label class={tint(of.id)}>
    <input
      type="checkbox"
      role="switch"
      checked={not session.off.has(of.id)}
      on.change={session.switch(of.id, checked)}
    />
    <span>{of.name}</span>
  </label>
}
