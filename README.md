# Where Plugin Menus Land

A page for someone who writes a plugin for an editor. It shows the editor's menus merged with every
plugin's. You drag your commands to where you want them, and it writes the placement requests, tries
them with every mix of the other plugins on and off, and explains what goes wrong. The editor, Quill,
is made up, and so are its plugins and its manifest format.

    stet run --watch    # serves it at http://127.0.0.1:8080
    stet test           # needs Node 22.15 or later, and Chromium
    stet prove

It's written in Stet and has no server. Stet's pages are experimental, and this one has been tried
only in Chromium.

## Using it

You start as the author of Wordsmith, which has a problem in all 64 setups. Try to turn the grid green.

- **Drag** a purple row, or press Space on its handle and use the arrow keys.
- **Pick** any row to see its requests and what became of each. On one of yours you can also edit the
  requests, take those that a drop in the same spot would make, or choose a letter that's free in every
  setup.
- **Rename** one of yours with the button beside its panel's heading. Enter renames, and Escape doesn't.
- **Switch** other plugins on and off, or pick a square of the grid. Shuffle changes their load order.
- **Add** commands and submenus, or paste manifests, both yours and other people's. Tab indents in a
  manifest, so press Escape first to leave it. Escape never closes a dialog that you've typed in.
- **Copy instructions** when you're done. Your work is kept in the browser, and Undo takes back a change.

## Where the brief was silent

- A request is `inside`, `after` or `before`, and an item's id. An item goes inside the first menu that
  it can have, or else in the fallback group, More Commands. Plugins can add submenus, but not to the bar.
- `after` and `before` are honored anywhere below or above the anchor in the same menu. An item sits
  beside its first anchor, or at the end if it has none. Of several there, the first plugin by id is
  nearest. If granted requests rule that out, it sits as near as they allow, and what hangs from it goes
  along. Where either could give way, it's the item that asked.
- The editor is heard first, and then the plugins by id. A request that contradicts earlier ones is refused.
- A request that can't apply is *spare* if another of the item's requests does its job. It's still
  listed, but isn't counted as a problem. So is an `after` or `before` about a row in one of the item's
  later choices of menu, while it has an earlier one. That's any row that the loaded manifests can put
  there, whichever plugins are on. A contradiction always counts, for everyone in its loop.
- A request is never spare if its anchor's id belongs to the editor or to a loaded plugin, yours or not,
  on or off, that has no such item. Nor is one to be inside an item that isn't a menu. It's a problem in
  every setup that has the asker. **An anchor of a plugin that isn't loaded can't be checked,** so it's
  spare if another request does its job, even if it's misspelled, or the typo is in the plugin's id.
- A request that's made twice is listed and counted twice.
- The grid counts refusals, clashes, swaps and items that ask for no menu. It doesn't count an item that
  lands in different places without a swap, or whose submenu waits in More Commands. The item's own panel
  lists where it lands.
- A drop replaces that item's requests, going by the plugins that are on. It names the editor's
  items where it can, or yours if no other plugin can move them. It names another plugin's only to get
  between crowded rows or inside that plugin's submenu. There it also asks for the submenu's own place,
  for when the plugin is off. It names no other plugin's item where that would be a problem in some setup,
  and the drop lands without it.
- A drop keeps the item's requests for submenus of loaded plugins that are off, if they came ahead of the
  menu that it was dragged from, and from More Commands it keeps them all. It also keeps a later one if a
  loop puts the item there when that plugin is on. They stay in order, ahead of the new ones, and so do its
  `after` and `before` requests that name that plugin's rows in that submenu, unless the order of your own
  items rules them out. The page says where the item still goes. To take it out of there, switch the
  plugin on and drag it.
- A drag that leaves an item in the same submenu of another plugin keeps its *second home*: its other choices
  of menu among the loaded plugins, and its place in each. It moves there only if the order of your own items
  needs that, as when it has passed one that falls back to the same menu. If it has no anchor there, it gets
  one where it can. Unless one of those menus is always there, it also asks for the submenu's own place.
- "Use these" shows the new requests of every item that it would change. It's offered only once every
  setup has been tried, and none would have more problems for you. That takes a few seconds with large
  plugins, and the page answers meanwhile.
- A divider's letter is ignored.
- A reload keeps the plugins and their load order, but not the switches, the undo history or text in an
  open dialog. If the browser won't store a change, the page says so.
- Saved work that can't be read, which the page itself never writes, gives way to the samples. The page
  says so, and lets you copy its text until you leave. Once you change something, that text is also kept
  in the browser's storage as `workspace.unread`.
- If another tab changes a plugin while its manifest is open, Load warns once before it replaces that.
- While large plugins are being tried again, the grid is dimmed, and nothing is promised of every setup.
  This setup's swaps are listed and marked only once that's over. After a rename, so is all else that
  comes of trying every setup, such as the cards for other setups and the choice of letters.
- Up to eight other plugins can be loaded, since each doubles the setups.

## The rows that you didn't touch

- A drag or a deletion leaves them in their menus and in their order, in every setup. Rows inside the item
  count as touched. What was in a deleted submenu goes to its next choice of menu, where its spare requests
  then apply.
- For that, your other items' requests about rows of their own menus may be rewritten, and may come to name
  another plugin's row beside them, where that's no problem. They also lose any request to be beside the
  item, unless it's needed for their order, and any for a menu that only a loop through it had blocked.
- Where two orders conflict in a setup that isn't on screen, the dragged item gives way there. One of yours
  that wanders among the editor's rows may still be given a request that prevents a swap.
- **It isn't always possible.** Another plugin's item may follow yours, or your old requests may have pushed
  it aside. A row that went along with the item in just some setups may have nothing else to hold it there.
  No row is held at the price of a new swap, and one of yours may even move on screen if it could only be
  held by naming another that it contradicts. More Commands may not hold its order either.
- **The search can miss,** since it has to be quick. It changes one or two items at a time. In large menus
  it stops sooner, and tries only some setups, as the search for order does. In trials with four commands
  in crowded menus and plugins often off, it left two rows reversed, or a request contradicted, in about
  one drag in 4,000.
- **If an untouched row moves in any setup, you're told** of one such row and one setup, with "Show me".
  That goes for More Commands, and for an item that wanders. If it's on screen, you're also told at once
  that the menus differ from your drop.
- That check tries every setup in full, after the grid has. With the samples it takes a few frames. With
  large plugins it merges each setup twice more, which takes seconds, and the page answers meanwhile. Each
  change is checked in turn, even if you've made more since, but a reload ends the checks that are waiting.

## Your own items' order

- Two of your items that share a menu have a *meant order* there. It's the one in the setup with the most
  plugins on that has both in that menu, or the last in the grid of several such. A setup that has them
  the other way round has a *swap*, which is one problem for each pair, and is never spare. Each menu is
  judged apart. More Commands has no swaps, and nor do other plugins' items.
- A pair has one card for each menu, which is also in both items' panels. Their rows are marked in a
  setup that has the swap.
- A drop keeps the item in order with your others in that menu, in every setup. For that it names only
  your own items, and none that the editor's rows always keep apart from it. The request may go on the
  other item, if that's the one that wanders. If that one can't give way, the dropped item goes along with
  it. Items that you drop in another plugin's submenu keep that order where they fall back to.
- When you drag or delete an item, those left behind keep their order in every setup. One that loses its
  only anchor that's always there gets another. A swap that they already had is left for you to mend,
  unless their requests are being rewritten anyway.
- A drag with a plugin off keeps the order of your items in its submenu. If the drop needs the opposite
  order, and no requests are found that give both, the drop wins and you're told. To give both, the
  dragged item may be moved among that plugin's own rows.
- **A drop can't always prevent a swap.** Other plugins' requests, ones that you wrote, or drops made with
  plugins off may rule that out. It lands all the same, and the swap is reported. No request is added for
  order if it would move a row on screen or be a problem. The requests come from a search, which has to be
  quick. In large menus it tries only some setups, which have every mix of any three plugins, and it stops
  early if dozens of your items each need a request.
- "Use these" is also offered on either item of a swap, and makes the order on screen hold in every setup.
  It only adds requests if that will do. Otherwise it's a drop in the same spot, of that item, or of the
  others in its swaps too. If none of those ends all of the item's swaps, there's no offer, unless the item
  also has a failing request, which gets its usual one.

## Renaming

- Spaces around the label are dropped. A blank label, even one of zero-width spaces, or the present one,
  changes nothing. Any other is one step of Undo. The item keeps its position in your manifest, and stays
  picked, through Undo and Redo too.
- Every request that named the item still names it, and no row moves in any setup.
- The id is made from the new label, and your requests follow it. If another of your items has that id, it
  gets a number, as in `wordsmith.word-total-2`. So it does if a request already names that id, yours or a
  loaded plugin's, since that request would begin to apply and could move a row.
- If a loaded plugin, on or off, names the item, it keeps its id, and you're told which plugins do.
  **Plugins that aren't loaded can't be checked for this,** so their requests for the old id would fail.
- The item keeps its letter if the new label has it. A manifest can't have a letter that isn't in the
  label, so otherwise it's left with none, and you're told. No other is chosen for you, as it might clash.

## The rules, and how they're checked

### Proved

These hold for any plugins. Merging the menus and explaining their problems are also proved to finish
without a panic, though not to be quick. For a drop, a deletion, a rename and saving, that's only tested.

| Rule | What's proved | Where |
|-|-|-|
| Load order doesn't matter. | The same plugins in any order give identical menus and rulings, if their ids differ. A workspace never has two with one id. | layout, workspace |
| Loading loses no plugin. | A manifest that's accepted is loaded as yours or as another's, as you asked, and every other plugin is kept but the one that it replaces. | workspace |
| Every command appears once. | No item is lost or repeated, and each is listed once, in one menu or the fallback group. The board's columns have each of those once. | layout, rulings, columns |
| An id picks out one item. | Whichever of a workspace's plugins are on, no two items in the menus share an id. A manifest that's accepted has only its own ids, each once. | workspace, manifest, samples |
| An item goes in the first menu that it can have. | It's only ever in a menu that it asked for. Each menu that it named before that, or at all if it's in the fallback group, is missing, isn't a menu or would close a loop. A command always gets the first loaded menu that it names. | layout, rulings |
| Each request is honored or reported. | Every request has a ruling. An honored one is true of the menus, and so is the reason for any other. Each of those others has a report, and no report names a request that wasn't refused. | layout, rulings, findings, reports |
| Earlier requests win. | If a request is refused for closing a loop, or because its item already has a menu, the requests that beat it were really made, were heard before it, and are met by the menus. | layout, rulings |
| A contradiction comes with its cause. | The causes in its report are true of the menus, and form a loop with it that no menus could meet. Every plugin's request in that loop is listed. A run of the editor's own may be given as one. | obstacles, reports, ordering |
| So does "different menus". | Its causes are the granted requests that chose each item's menu, or say truly that the item has none. | obstacles, reports |
| Clashing letters are found. | In any one setup, every two commands or submenus with one letter in one menu are in a clash, and each clash is of such items. Each has a report that lists its items and isn't spare. | findings, reports |
| An anchor that its plugin lacks never passes. | If a request names an item that the editor or a loaded plugin doesn't have, or asks to be inside one that isn't a menu, it's never called spare. If it's yours, no square is green. A typo before the dot, as in `edtor.save`, isn't covered. | catalog, findings, reports, tally |
| Every swap is counted. | Each pair of your items that a setup has the other way round from their meant order adds one to its count. | swaps, tally |
| A green grid means one order. | If every count is zero, two of your items that share a menu never change places in it from one setup to another. More Commands isn't covered. | swaps, tally |
| No row moves unnoticed. | The check after a drag or a deletion ends with nothing to tell only if, in every setup, each untouched row is in the same menu, and no two of them have changed places. If it stops at a setup, one has moved there. | shifts |
| "Use these" raises no count. | Taking an offer raises no square's count, and the offer lists just the items that it would rewrite. It may still trade one problem for another, or move an item in a setup that isn't on screen. | offers, tally |
| A rename breaks no loaded plugin's request. | Every request that named the item, yours or another loaded plugin's, still names it, and no other begins to. The item keeps its position and its kind, has an id of its own, and keeps its letter if the new label has it. Nothing else about your items changes. That no row moves is only tested. | authoring |

The proofs stop at these points:

- **At reading and saving.** The rules are about plugins that have been read. It's only tested that a
  manifest is read as it was written, that your work comes back after a reload, and that the switches and
  the grid's squares pick the right plugins.
- **At the words.** A report is proved to name the right item and request, and to have a sentence for
  each cause. What its sentences say, and which other requests count as spare, are tested.
- **At the views.** They get the columns, rows and reports that are proved, but what they draw is tested.
- **At "somewhere below".** The proofs allow any order that meets the granted requests. How near an item
  is to its anchor is only tested.
- **At the counts.** A green grid is proved to have no swap, and no anchor of yours that its plugin lacks.
  That it counts your other problems, such as contradictions and clashes, is only tested. So are the cards
  for swaps and for other setups.
- **At the message for a row that moved.** That the page checks each drag and deletion, which rows count as
  inside the item, how a row's old menu is matched with its new one, and the row and setup that the message
  names, are only tested. So is that rows are put back.
- **At the three menus that the columns need.** With fewer in the bar, the board would panic. Quill has
  four, and no manifest can change that.

### Checked as it runs

- **That a drop landed.** The requests come from a search, which can miss. Each result is merged and
  compared with the drop, and you're told if they differ. That covers only the setup on screen. It's proved
  that the menus compared are those that your new requests give, and that the check for other rows that
  moved misses none. The check of the dragged row, and how the two checks lead to a warning, are only tested.
- **That a reload would bring back your work.** Each change is read back from its text before it's saved.
  One that didn't come back the same would be a panic, and what was saved before would stay.
- **That tidying the order keeps every granted request.** If it didn't, the untidied order would be used.
  It's tested in crowds that this doesn't happen.

### Only tested

A *tangle* is a generated set of plugins, in which yours has submenus, letters and requests, the others
name your items, and a request may be made twice. It has 11 items and three other plugins. A *crowd* is
like that, with seven commands that are all in one menu. In a *nest*, most choices of menu are other
plugins' submenus.

- **Deriving requests.** Every sample command is dropped in every gap, and series of drags are made in
  tangles. The warning has to come just when the menus differ from a plain move of one row. Unless other
  plugins' rows depend on yours, a drag has to land and move nothing else in the menus. Deleting and its
  warning are tried in tangles too, and so is that a drag keeps the requests that it has no use for.
- **Leaving other rows alone.** In 600 fixed series of drags and deletions, with plugins off at random, no
  untouched row may get a menu or an order that it had in no setup before, and no request may be
  contradicted. In crowds, tangles and nests, putting rows back may bring no new problem or swap, and what
  you're told is compared with a plain comparison of every setup.
- **Dragging while a plugin is off.** In nests, an item has to be back in that plugin's submenu after any
  series of drags, with a reminder, and its new `after` and `before` requests may be no problem there
  unless they're contradicted, or that's a second home. Just which requests are kept has examples.
- **Second homes.** In nests, a command that's dragged within a submenu has to keep its menu in every setup.
  In 300 fixed series it has to keep its place too, unless your items have another order in the submenu.
- **Preventing swaps.** Beside the samples, commands are dragged and deleted at random. After each change
  they may have no problem in any setup, and at the end none may name one that the editor's rows keep apart
  from it. With Git off, its submenu's order may change only if the screen has the opposite, and you have
  to be told just then. In crowds, tangles and nests, the requests for order may move no row and add no
  refusal. That they're found when other plugins or your own requests get in the way has only examples.
- **Offers.** In crowds and nests, an item with no swap gets one just when the drop would add to no square's
  count, and one that's made for a swap has to end it. It has to change only the requests that it lists,
  and move no row. That a swap gets an offer has examples. So has that the page shows the list, takes it in
  one step of Undo, and offers nothing while it's still trying.
- **Renaming.** In crowds, tangles and nests, with typos, a rename may move no row and change no ruling in
  any setup, and no count but by a lost letter. Which id it gets has examples. So have the field, the focus,
  what you're told, Undo, and that the page checks the plugins that are off too.
- **Which anchors are preferred.** In crowds, each of your commands is dropped in every gap. Where the
  editor's row above or below would do, no other plugin's item may be named, and unless other plugins
  name yours, or it would swap, it has to land among the same rows of the editor in every setup. In tangles
  and nests, a drop has to need each other plugin's row whose naming is a problem. The rest has examples.
- **The survey.** In tangles, the grid's counts, the clashes and swaps in each setup and "free in every
  setup" are compared with a plain count, which also checks what's spare, in nests and with typos too. Each
  problem and landing has to be listed with just the setups that show it. "Happens whenever…" is read back
  for every set of three plugins' setups.
- **The wording.** In tangles, each cause is read back from its words and checked against the manifests
  and the menus. The other sentences have examples.
- **What's drawn.** The board's rows and the grid's counts are read back from the page for some fixed
  tangles, and the rest for the samples.
- That an item sits next to its anchor. In crowds, none of the editor's rows may come between them unless
  a request forces that. The order between two of those rows has examples.
- That plugins can't reorder the editor's own items.
- That the keys reach every row and every button of a manifest's dialog, and the warning about another tab.
- That a loop is the shortest one, and that the editor's runs are joined at all.
- That a good manifest is accepted and reads back as it was written, saving, undo, and copying saved
  work that can't be read.

## The code

It's all in site/src. The rules have no vars or views: `plugin`, `manifest` and `catalog` describe plugins;
`ordering`, `rulings`, `seating`, `settling` and `layout` merge them; `columns` arranges the board;
`anchors`, `placing`, `standing`, `pruning`, `offers` and `authoring` change the author's; `keeping`,
`sketch` and `remedies` keep her items in order; `shifts` finds other rows that have moved, and `steadying`
and `nudges` put them back; and `findings`, `swaps`, `obstacles`, `reports`, `setups`, `tally` and `survey`
say what went wrong. The state is in `document`, `session`, `surveyor` and `lookout`, and the views start
at `app`.

The page uses Stet's look, sortable, code_view, undo, tabs, dialog, toasts, tooltips, shortcuts,
combobox and icons. It leaves these parts:

- **tree_view,** because a locked row there takes no others, and the editor's menus have to stay fixed
  and still take commands. A sortable board also shows the menus side by side.
- **data_table,** because the grid of setups is a picture made of buttons, with no records to sort.
- **panes,** because the side panels have to move below the menus on a small screen.
- **menus,** because these menus are all open at once, to be rearranged and not chosen from.
