// Works out the brackets that are drawn beside a menu, from the selected item to its anchors.
import ./layout { Layout }
import ./obstacles
import ./rulings { Home }

// A tie that's in the way stands for the requests that contradict a refused one.
pub type Tone = honored | refused | in_the_way

// `top` and `bottom` are rows of the menu.
pub data Tie { top: Int, bottom: Int, tone: Tone }

pub fn of(item: Size, home: Home, menus: Layout) -> List<Tie> {
  rows = menus.rows(home)
  var ties = List<Tie?>()
  for ruling in menus.rulings {
    request = ruling.ask.request
    if ruling.ask.asker != item or request.is_for_menu() { continue }
    anchor = menus.find(request.anchor) else continue
    if ruling.verdict == :honored { ties.push(between(item, anchor, rows, :honored)) }
    if ruling.verdict is :contradicted(chain) {
      ties.push(between(item, anchor, rows, :refused))
      for link in obstacles.shortened(chain, menus) {
        if link.asker != item {
          ties.push(between(link.asker, link.anchor, rows, :in_the_way))
        }
      }
    }
  }

  ties.filter_map(tie => tie)
}

fn between(one: Size, other: Size, rows: [Size], tone: Tone) -> Tie? {
  (first, second) = (try rows.find(one), try rows.find(other))
  Tie { top: min(first, second), bottom: max(first, second), tone }
}
