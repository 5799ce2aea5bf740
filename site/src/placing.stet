// Turns a drag into requests.
import ./placing/drops { Drop, Placed, is_as_dropped }
import ./placing/landing
import ./placing/put_back_search
import ./scenes { Scene }

// Lands a drop, and then sees to the other setups.
pub fn place(start: Scene, drop: Drop) -> Placed {
  // She's warned just when the menus that her new requests give differ from her drop.
  claim if succeeds {
    result.is_exact
      == is_as_dropped(drop, start.merged(), Scene { ..start, mine: result.mine }.merged())
  }

  mine = put_back_search.in_place(drop.id, start, landing.land(start, drop).mine)
  Placed { mine, is_exact: is_as_dropped(drop, start.merged(), Scene { ..start, mine }.merged()) }
}
