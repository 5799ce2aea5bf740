// The other plugins, in the order that they're loaded, each with its switch.
import icons { Icon }
import extra/sortable { Sortable }
import ./parts { tint }
import ./plugin { Plugin }
import ./session

pub view Shelf() {
  <section aria-label="Other plugins">
    <header>
      <h2>"Other plugins"</h2>
      <button class="ghost small" disabled={session.loaded.size < 2} on.click={session.shuffle()}>
        <Icon name={icons.shuffle}/>"Shuffle"
      </button>
    </header>
    <Sortable
      items={session.loaded}
      id={one => one.id}
      name={one => "the {one.name} plugin"}
      label="Load order"
      class="shelf"
      by_handle_only
      on.move={session.reorder(value)}
    >
      view row(one) { <Switch of={one}/> }
    </Sortable>
    <p class="hint">"They load from top to bottom. Any order gives the same menus."</p>
  </section>
}

view Switch(of: Plugin) {
  <label class={tint(of.id)}>
    <input
      type="checkbox"
      role="switch"
      checked={not session.off.has(of.id)}
      on.change={session.switch(of.id, checked)}
    />
    <span>{of.name}</span>
  </label>
}
