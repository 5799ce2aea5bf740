# Where Plugin Menus Land

A page for someone who writes a plugin for an editor. It shows the editor's menus merged with every
plugin's. You drag your commands to where you want them, and it writes the placement requests, tries
them with every mix of the other plugins on and off, and explains what goes wrong. The editor, Quill,
is made up, and so are its plugins and its manifest format.

    stet run --watch    # serves it at http://127.0.0.1:8080
    stet test           # needs Node 22.15 or later, and Chromium
    stet prove

It's written in Stet and has no server. Stet's pages are experimental, and this one has been tried
only in Chromium.

## Using it

You start as the author of Wordsmith, which has a problem in all 64 setups. Try to turn the grid green.

- **Drag** a purple row, or press Space on its handle and use the arrow keys.
- **Pick** any row to see its requests and what became of each. On one of yours you can also edit the
  requests, take sturdier ones for the same spot, or choose a letter that's free in every setup.
- **Switch** other plugins on and off, or pick a square of the grid. Shuffle changes their load order.
- **Add** commands and submenus, or paste manifests, both yours and other people's.
- **Copy instructions** when you're done. Your work is kept in the browser, and Undo takes back a change.

## Where the brief was silent

- A request is `inside`, `after` or `before`, and an item's id. An item goes inside the first menu that
  it can have, or else in the fallback group, More Commands. Plugins can add submenus, but not to the bar.
- `after` and `before` are honored anywhere below or above the anchor in the same menu. An item sits
  beside its first anchor unless other requests move it. Of several there, the first plugin by id is nearest.
- The editor is heard first, and then the plugins by id. A request that contradicts earlier ones is refused.
- A request that can't apply is *spare* if another of the item's requests does its job. It's still
  listed, but isn't counted as a problem. A contradiction always counts, for everyone in its loop.
- A drop replaces all of that item's requests, going by the plugins that are on. It names the editor's
  items or yours where it can, and another plugin's only to get between crowded rows or inside that
  plugin's submenu. There it also asks for the submenu's own place, for when the plugin is off.
- Your other items stay put when you drag or delete their anchor, so their requests may be rewritten.
  If another plugin's item follows yours, the page says that the menus differ from your drop.
- Up to eight other plugins can be loaded, since each doubles the setups. The switches and the undo
  history aren't kept after a reload.

## The rules, and how they're checked

These are proved of the merge, for any plugins. The proofs cover merges that finish, and that they do
finish is only tested.

| Rule | What's proved | Where |
|-|-|-|
| Load order doesn't matter. | The same plugins in any order give identical menus and rulings, if their ids differ. A workspace never has two with one id. | layout.stet, workspace.stet |
| Every command appears once. | No item is lost or repeated. Each is listed once, in one place, which can be reached from the bar or the fallback group. | layout.stet, rulings.stet |
| Each request is honored or reported. | Every request has a ruling. An honored one is true of the menus, and so is the reason given for any other, which is always among the findings. | layout.stet, rulings.stet, findings.stet |
| A contradiction comes with its cause. | The requests given against it were really made, are met by the menus, and close a loop with it. No outline could meet such a loop. | rulings.stet, ordering.stet |

These are only tested:

- **Deriving requests.** Every sample command is dropped in every gap, and series of drags are made
  among generated plugins. Each has to land in its gap and move nothing else. Which anchors are
  preferred is tested by examples.
- That an item sits next to its anchor, and that plugins can't reorder the editor's own items.
- Clashing letters, what counts as spare, and the survey of all setups.
- The wording of the explanations, including the requests that are named when two items are in
  different menus.
- Reading and writing manifests, saving, undo, and all that's drawn, including that the board draws
  every menu.

## The code

It's all in site/src. The rules have no vars or views: `plugin` and `manifest` describe plugins;
`ordering`, `rulings`, `seating` and `layout` merge them; `anchors`, `placing` and `authoring` change
the author's; and `findings`, `reports`, `setups` and `survey` say what went wrong. The state is in
`document`, `session` and `surveyor`, and the views start at `app`.

The page uses Stet's look, sortable, code_view, undo, tabs, dialog, toasts, tooltips, shortcuts,
combobox and icons. It leaves these parts:

- **tree_view,** because a locked row there takes no others, and the editor's menus have to stay fixed
  and still take commands. A sortable board also shows the menus side by side.
- **data_table,** because the grid of setups is a picture made of buttons, with no records to sort.
- **panes,** because the side panels have to move below the menus on a small screen.
- **menus,** because these menus are all open at once, to be rearranged and not chosen from.
