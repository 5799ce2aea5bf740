// A square for every setup, which says how many problems the author's plugin has in it. Half of the
// plugins vary across the columns and half down the rows, and a colored bar shows where each is on.
import ./parts { tint }
import ./session
import ./setups
import ./surveyor

pub view Trials() {
  live total = setups.count(session.by_id)
  live clean = surveyor.surveyed.tally.counts.count(count => count == 0)
  live across = session.by_id.size.ceil_div(2)
  live width = 1 << @across

  // The arrow keys walk through the setups, so the grid is one stop for Tab.
  fn step(by: Int) {
    next = session.setup + by
    if 0 <= next < @total {
      session.show_setup(next)
      Window.focus("setup-{next}")
    }
  }

  <section aria-label="Every setup">
    <h2>"Every setup"</h2>
    <p class="score" class.perfect={not surveyor.is_busy and @clean == @total} role="status">
      if surveyor.is_busy {
        <strong>"Trying {@total}…"</strong>
      } else {
        <strong>"{@clean} of {@total}"</strong>" trouble-free for you"
      }
    </p>
    <div
      class="grid"
      class.stale={surveyor.is_busy}
      class.dense={@width > 8}
      on.keydown.left.prevent={step(-1)}
      on.keydown.right.prevent={step(1)}
      on.keydown.up.prevent={step(-@width)}
      on.keydown.down.prevent={step(@width)}
    >
      <div class="line heading">
        for column in 0..@width { <Bars setup={column} from={0} to={@across}/> }
      </div>
      for line in 0..@total / @width {
        <Bars setup={line * @width} from={@across} to={session.by_id.size}/>
        <div class="line">
          for column in 0..@width { <Square setup={line * @width + column}/> }
        </div>
      }
    </div>
    <p class="hint">
      "Each square counts your problems with one mix of plugins on. Pick one to see its menus."
    </p>
  </section>
}

view Bars(setup: Int, from: Int, to: Int) {
  <span class="bars">
    for index, one in session.by_id key one.id {
      if from <= index < to {
        <i class={tint(one.id)} class.on={setups.is_on(setup, index)}></i>
      }
    }
  </span>
}

view Square(setup: Int) {
  count = surveyor.surveyed.tally.counts.get(setup) else return
  name = "{setups.name(setup, session.by_id)}: {count.with_noun("problem", "problems")}"

  <button
    id="setup-{setup}"
    class="plain square heat-{min(count, 4)}"
    aria-label={name}
    data-tip={name}
    aria-pressed={setup == session.setup}
    tabindex={if setup == session.setup { 0 } else { -1 }}
    on.click={session.show_setup(setup)}
  >
    if count == 0 { "✓" } else { {count} }
  </button>
}
