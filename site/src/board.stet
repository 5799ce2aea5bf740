// The merged menus, all open at once. Each submenu hangs below the menu that it's in.
import icons { Icon }
import extra/sortable
import ./columns
import ./parts { Dot, Label, tint }
import ./placing/drops { Drop }
import ./plugin { Item }
import ./problems { TopicIcon }
import ./reports { Topic, path_of }
import ./rulings { Home }
import ./session
import ./surveyor
import ./ties

pub view Board() {
  live stacks = columns.of(session.menus)
  live homes = @stacks.flatten()
  live lists = @homes.map(home => session.menus.items_in(home))
  live board = sortable.board(@lists, item => item.id, item => item.label, on.move: move(value))

  fn move(moved: sortable.Move<Text>) {
    menu = if @homes[moved.to.list] is :menu(index) {
      some(session.menus.items[index].id)
    } else {
      none
    }

    session.drop(Drop { id: moved.id, menu, before: moved.before })
  }

  <div class="window dark">
    <header>"Quill, with every menu open"</header>
    <div class="menus">
      for position, column in @stacks key position {
        <div class="column">
          for home in column key home {
            <Menu home={home} board={@board} index={@homes.find(home) else panic("it's listed")}/>
          }
        </div>
      }
    </div>
    <Legend/>
  </div>
}

view Legend() {
  <footer class="legend">
    <span>"Pick an item to see its requests:"</span>
    <span><i class="tie honored"></i>"honored"</span>
    <span><i class="tie refused"></i>"refused"</span>
    <span><i class="tie in_the_way"></i>"in the way"</span>
  </footer>
}

view Menu(home: Home, board: sortable.board<Item, Text>, index: Size) {
  <div class.fallback={home == :fallback}>
    <Title home={home}/>
    <div class="sheet">
      <sortable.Column
        board={board}
        index={index}
        label={path_of(home, session.menus)}
        class="rows"
      >
        view row(item) { <Row item={item}/> }
      </sortable.Column>
      if board.holding is none { <Ties home={home}/> }
    </div>
    if home == :fallback { <p>"The fallback group, for anything that gets no menu."</p> }
  </div>
}

view Title(home: Home) {
  if home is :menu(index) and session.menus.homes.get(index) == :bar {
    <h3 class="in-bar"><Label item={session.menus.items[index]}/></h3>
  } else if home == :fallback {
    <h3><Icon name={icons.inbox}/>{reports.fallback_name}</h3>
  } else {
    <h3><Icon name={icons.corner_down_right}/>{path_of(home, session.menus)}</h3>
  }
}

view Row(item: Item) {
  is_mine = session.is_mine(item.id)

  <div
    class="item {tint(item.id)}"
    data-id={item.id}
    class.mine={is_mine}
    class.divider={item.kind == :divider}
    style.height="{height_of(item)}rem"
    role="button"
    tabindex="0"
    aria-label={if item.kind == :divider { some(item.label) } else { none }}
    aria-current={session.is_selected(item.id)}
    on.click={session.select(item.id)}
    on.keydown.enter={session.select(item.id)}
    on.keydown.space.prevent={session.select(item.id)}
    // Only her own rows can be lifted, so the list never hears a press on another.
    on.pointerdown={if not is_mine { event.stop_propagation() }}
  >
    if item.kind == :divider {
      <hr/>
    } else {
      if not item.is_built_in() and not is_mine { <Dot of={item.id}/> }
      <Label item={item}/>
      if session.problems.first_where(report => report.is_about(item.id)) is some(report) {
        <Flag topic={report.topic}/>
      }
    }
    if surveyor.swapped_here.has(item.id) { <Flag topic={:swap}/> }
    if item.kind == :menu { <Icon name={icons.chevron_right}/> }
  </div>
}

view Flag(topic: Topic) {
  <span class="flag" role="img" aria-label={topic.title}><TopicIcon topic={topic}/></span>
}

view Ties(home: Home) {
  selected = session.selected_index else return
  rows = session.menus.items_in(home)

  for position, tie in ties.of(selected, home, session.menus) key position {
    (top, bottom) = (middle_of(tie.top, rows), middle_of(tie.bottom, rows))
    <i class="tie {tie.tone.name}" style.top="{top}rem" style.height="{bottom - top}rem"></i>
  }
}

// Rows get their heights here, in rems, so that the ties can meet them without measuring.
fn height_of(item: Item) -> F64 {
  if item.kind == :divider and not session.is_mine(item.id) { 0.625 } else { 1.875 }
}

fn middle_of(row: Int, rows: [Item]) -> F64 {
  rows[..row].sum(item => height_of(item)) + height_of(rows[row]) / 2.0
}
