# Where Plugin Menus Land

This page is for someone who writes a plugin for an editor. It shows the editor's menus merged with
every plugin's. You drag your commands to where you want them, and it writes the instructions that put
them there. It then tries those with every mix of the other plugins on and off, and explains what goes
wrong. The editor, Quill, is made up, and so are its plugins and its manifest format.

## Running it

The page is written in Stet, and has no server. The tests need Node 22.15 or later, and Chromium.

    stet run --watch    # serves it at http://127.0.0.1:8080
    stet test
    stet prove

### From a drag to a green grid

A *setup* is one mix of the other plugins on and off. The six sample plugins make 64 setups, and the grid
has a square for each, which counts your problems there. You start as the author of Wordsmith, whose rows
are purple. The grid says 0 of 64, since every setup has a problem.

1. Drag Word Count from More Commands to just above Check Spelling, in Tools. The grid says 4 of 64, and
   the Instructions tab now has this for it:

   ```json
   "place": [
     "inside editor.tools",
     "before editor.spelling"
   ]
   ```

2. Pick Swap Synonym. Its panel shows a request that fails whenever Snippets is off, and offers others for
   the same spot. Press "Use these", and then do the same for Curl Quotes and Add Footnote. The grid says
   32 of 64.
3. Pick Focus Mode, whose letter C clashes with one of Git's, and choose M. The grid says 64 of 64.
4. Press "Copy instructions" to take away your manifest.

You can also move a row by pressing Space on its handle and using the arrow keys. Pick any row to see what
became of its requests, and on one of yours to edit them, rename it or delete it. The field below the menus
adds commands and submenus. To see another setup, use the plugins' switches or pick a square. Shuffle
changes the load order, and Undo takes back a change.

### A manifest

A manifest lists a plugin's *items*, which are commands, submenus and dividers. To load this one as yours,
open the Instructions tab and press "Edit, or paste your own". "Add a plugin" loads it as someone else's.

```json
{
  "id": "tidy",
  "name": "Tidy",
  "items": [
    { "id": "tidy.menu", "label": "Whitespace", "letter": "W", "kind": "menu",
      "place": ["inside editor.edit", "after editor.paste"] },
    { "id": "tidy.trim", "label": "Trim Spaces", "letter": "T",
      "place": ["inside tidy.menu"] }
  ]
}
```

Each entry in `place` is a *request*: `inside`, `after` or `before`, and then the id of another item, which
is its *anchor*. An item's id begins with its plugin's, and its keyboard letter has to be in its label.

## The rules

### Where items land

- An item goes inside the first menu that it asks for and can have, or else in the fallback group, More
  Commands. The other menus that it asks for are its *second homes*. Plugins can add submenus, but not to
  the bar.
- `after` and `before` are honored anywhere below or above the anchor in the same menu. An item sits beside
  its first anchor, or at the end if it has none. Of several there, the first plugin by id is nearest. If
  granted requests rule that out, it sits as near as they allow, and what hangs from it goes along. Where
  either could give way, it's the item that asked.
- The editor is heard first, and then the plugins by id, so the load order doesn't matter. A request that
  contradicts earlier ones is refused.

### What counts as a problem

- The grid counts your refused requests, clashing letters, swaps and items that ask for no menu. A request
  that's made twice is listed and counted twice, and a divider's letter is ignored.
- A request that can't apply is *spare* if another of the item's requests does its job. It's listed, but
  isn't counted. So is an `after` or `before` about a row in one of the item's later choices of menu, while
  it has an earlier one. That's any row that the loaded manifests can put there, whichever plugins are on.
- A contradiction is never spare, and counts for everyone in its loop. Nor is a request spare if it asks to
  be inside an item that isn't a menu, or if its anchor's id belongs to the editor or to a loaded plugin
  that has no such item. That plugin may be yours or not, and on or off. Those two are problems in every
  setup that has the asker.
- Two of your items that share a menu have a *meant order* there. It's the one in the setup with the most
  plugins on that has both in that menu, or the last in the grid of several such. A setup that has them the
  other way round has a *swap*, which is one problem for each pair, and is never spare. Each menu is judged
  apart. More Commands has no swaps, and nor do other plugins' items.
- A pair that swaps has one card for each menu, which is also in both items' panels. Their rows are marked
  in a setup that has the swap.
- An item *wanders* if it's above one of the editor's rows in some setups and below it in others. In a
  plugin's submenu, that goes by the plugin's own rows. Landing in different places isn't a problem unless
  it makes a swap, and the item's panel lists where it lands.
- While large plugins are being tried again, the grid is dimmed, and nothing is promised of every setup.
  This setup's swaps are listed and marked only once that's over. After a rename, so is all else that comes
  of trying every setup, such as the cards for other setups and the choice of letters.

### Dragging and deleting

**The requests that a drop writes**

- A drop replaces the item's requests, going by the plugins that are on. It names the editor's items where
  it can, or yours if no other plugin can move them.
- It names another plugin's item only to get between crowded rows or inside that plugin's submenu. Even
  then it leaves that out if it would be a problem in some setup, and the drop lands without it. In a
  plugin's submenu it also asks for the submenu's own place, for when the plugin is off.
- A drop in More Commands asks for no menu. A drag within More Commands is refused, and so is a drag of a
  submenu into itself.

**The requests that it keeps**

- The item keeps its requests for submenus of loaded plugins that are off, if they came ahead of the menu
  that it was dragged from, and from More Commands it keeps them all. It also keeps a later one if a loop
  puts it there when that plugin is on. They stay in order, ahead of the new ones. So do its `after` and
  `before` requests that name that plugin's rows in that submenu, unless the order of your own items rules
  them out. The page says where the item still goes. To take it out, switch the plugin on and drag it.
- A drag that leaves an item in the same submenu of another plugin keeps its second homes among the loaded
  plugins, and its place in each. It moves there only if the order of your own items needs that, as when it
  has passed one that falls back to the same menu. If it has no anchor there, it gets one where it can. It
  asks for the submenu's own place only if none of those menus is always there.

**The order of your own items**

- A drop keeps the item in order with your others in that menu, in every setup. Items that you drop in
  another plugin's submenu keep that order where they fall back to.
- For that it names only your own items, and none that the editor's rows always keep apart from it. The
  request may go on the other item, if that's the one that wanders. If that one can't give way, the dropped
  item goes along with it. No request is added for order if it would move a row on screen or be a problem.
- A drag with a plugin off keeps the order of your items in its submenu, and may move the dragged item
  among that plugin's own rows to do so. If the drop needs the opposite order, and no requests are found
  that give both, the drop wins and you're told.

**The rows that you didn't touch**

- A drag or a deletion leaves them in their menus and in their order, in every setup. Rows inside the item
  count as touched. What was in a deleted submenu goes to its next choice of menu, where its spare requests
  then apply.
- For that, your other items' requests about rows of their own menus may be rewritten, and may come to name
  another plugin's row beside them, where that's no problem. They lose any request to be beside the item,
  unless it's needed for their order, and any for a menu that only a loop through it had blocked. One that
  loses its only anchor that's always there gets another.
- A swap that they already had is left for you to mend, unless their requests are being rewritten anyway.
  No row is held at the price of a new swap.
- Where two orders conflict in a setup that isn't on screen, the dragged item gives way there. One of yours
  that wanders may still be given a request that prevents a swap.
- If an untouched row moves in any setup, you're told of one such row and one setup, with "Show me". That
  goes for More Commands, and for an item that wanders. If it's on screen, you're also told at once that
  the menus differ from your drop. Each change is checked in turn, after the grid has been tried, even if
  you've made more since. Undo takes the message away.

### "Use these"

- On an item with a failing request, it offers the requests that a drop in the same spot would make.
- On either item of a swap, it makes the order on screen hold in every setup. It only adds requests if that
  will do. Otherwise it's a drop in the same spot, of that item, or of the others in its swaps too. If none
  of those ends all of the item's swaps, there's no offer, unless the item also has a failing request,
  which gets its usual one.
- It's offered only once every setup has been tried, and none would have more problems for you. It shows
  the new requests of every item that it would change.

### Renaming

- The button beside the heading of an item's panel renames it. Enter renames, and Escape doesn't.
- Spaces around the label are dropped. A blank label, even one of zero-width spaces, or the present one,
  changes nothing. Any other is one step of Undo. The item keeps its position in your manifest, and stays
  picked, through Undo and Redo too.
- Every request that named the item still names it, and no row moves in any setup.
- The id is made from the new label, and your requests follow it. If another of your items has that id, it
  gets a number, as in `wordsmith.word-total-2`. So it does if a request already names that id, yours or a
  loaded plugin's, since that request would begin to apply and could move a row.
- If a loaded plugin, on or off, names the item, it keeps its id, and you're told which plugins do.
- The item keeps its letter if the new label has it. Otherwise it's left with none, and you're told. No
  other is chosen for you, as it might clash.

### Saving, and editing manifests

- Your work is kept in the browser. A reload keeps the plugins and their load order, but not the switches,
  the undo history or text in an open dialog. If the browser won't store a change, the page says so.
- Saved work that can't be read, which the page itself never writes, gives way to the samples. The page
  says so, and lets you copy its text until you leave. Once you change something, that text is also kept in
  the browser's storage as `workspace.unread`.
- If another tab changes a plugin while its manifest is open, Load warns once before it replaces that.
- Tab indents in a manifest, so press Escape first to leave it. Escape never closes a dialog that you've
  typed in.

## Limits

- Stet's pages are experimental, and this one has been tried only in Chromium.
- Up to eight other plugins can be loaded, since each doubles the setups.
- **A drop among hundreds of chained commands freezes the page.** That happens when each asks to be after
  the previous one and before one of the editor's rows. Nine plugins of 50 such commands took 6 to 13
  seconds, and nine of 100 took one to two minutes.
- With large plugins, the grid, an offer and the check for rows that moved each take seconds, and far
  longer with those chains, though the page answers meanwhile. A reload ends the checks that are waiting.
- **A drag deletes the item's requests about plugins that aren't loaded,** with no message.
- An anchor of a plugin that isn't loaded can't be checked, so it's spare if another request does its job.
  So is one with a typo before the dot, as in `edtor.save` or `Editor.edit`.
- A request that no setup could honor can be spare too, such as `before editor.print` in the Edit menu.
- The grid can be green while your command is in More Commands, inside a submenu that's waiting there.
- **A rename changes an id that may be published,** with no message, and can't change just the label.
  Plugins that aren't loaded can't be checked, so their requests for the old id would fail.
- An id that's made from a label loses every letter outside a to z. "Übersicht" gives
  `wordsmith.bersicht`, and "字数" gives `wordsmith.item`.
- Dragging or deleting an item can make a loaded plugin's request for it fail. If no row moves there's no
  message, and the failure shows only while that plugin is on, under "Other plugins' own".
- A drop's own requests can be a problem. If you drag an item out of Git's submenu into an empty one of
  yours while Git is off, the anchor that it keeps for Git fails whenever Git is off.
- A drop can't always prevent a swap. Other plugins' requests, ones that you wrote, or drops made with
  plugins off may rule that out. It lands all the same, and the swap is reported.
- An untouched row can't always be held. Another plugin's item may follow yours, or your old requests may
  have pushed it aside. A row that went along with the item in just some setups may have nothing else to
  hold it there. One of yours may even move on screen, if it could only be held by naming another that it
  contradicts. More Commands may not hold its order either.
- The searches that keep your order and put rows back have to be quick, so they can miss. They change one
  or two items at a time, and stop early in large menus, or if dozens of your items each need a request. In
  large menus they also try only some setups, which have every mix of any three plugins. In trials with
  four commands in crowded menus and plugins often off, about one drag in 4,000 left two rows reversed or a
  request contradicted.
- "Use these" may trade one problem for another. It may also move an item in a setup that isn't on screen,
  and it doesn't say so.

## How the rules are checked

### Proved

These hold for any plugins. The names in brackets are the files that have the claims.

- The same plugins in any order give the same menus and rulings, if their ids differ. A workspace never has
  two plugins with one id, or two items with one id. Loading a manifest loses no plugin but the one that it
  replaces. (layout, workspace, manifest)
- Every item appears once, in one menu or in More Commands, and the board's columns have each of those
  once. That needs at least three menus in the bar, and Quill always has four. (layout, rulings, columns)
- An item is only ever in a menu that it asked for. Each that it named before that, or at all if it's in
  More Commands, is missing, isn't a menu or would close a loop. (layout, rulings)
- Each request is either honored, which is true of the menus, or reported with a true reason. One that's
  refused for a loop or an earlier menu lost to requests that were heard before it. The report of a
  contradiction or of "different menus" gives its true causes, though a run of the editor's own requests
  may be given as one. (layout, rulings, obstacles, reports)
- In any one setup, every clash of letters is found and reported, and none is made up. (findings, reports)
- A request for an item that the editor or a loaded plugin lacks, or to be inside one that isn't a menu, is
  never spare. If it's yours, no square is green. A typo before the dot isn't covered.
  (catalog, findings, reports, tally)
- Every swap is counted. If the grid is all green, two of your items that share a menu never change places
  in it. More Commands isn't covered. (swaps, tally)
- The check after a drag or a deletion ends with nothing to tell only if, in every setup, each untouched
  row is in the same menu and no two have changed places. If it stops at a setup, one has moved there.
  (shifts)
- "Use these" raises no square's count, and lists just the items that it would rewrite. (offers, tally)
- After a rename, every loaded request that named the item still names it, and no other begins to. The item
  keeps its position and its kind, has an id of its own, and keeps its letter if the label has it. Nothing
  else about your items changes. (authoring)
- Merging the menus and explaining their problems finish without a panic, though not always quickly.

### Checked as it runs

- The requests of each drop are merged and compared with it on screen, and you're told if they differ. It's
  proved that the menus compared are those that your new requests give, and that the comparison of the
  other rows misses none. The check of the dragged row, and the warning itself, are only tested.
- Each change is read back from its text before it's saved. One that didn't come back the same would be a
  panic, and what was saved before would stay.
- Once a merge has seated items near their anchors, it checks that every granted request still holds. If
  one didn't, it would use the order from before that.

### Only tested

All the other rules are only tested, many of them on generated plugins and against a plain, slow model.

- **Which requests a drop, a deletion or an offer writes** is only tested. That covers the choice of
  anchors, the requests that are kept, your items' order, putting rows back, and when there's an offer.
- So is that those three, a rename and saving end without a panic, and that a rename moves no row.
- The proofs allow any order that meets the granted requests. It's tested that an item sits near its anchor,
  and that plugins can't reorder the editor's own items.
- It's tested that the grid counts your other problems, such as contradictions and clashes, and which other
  requests are spare. So are the cards for swaps and for other setups, and which letters are free.
- A report is proved to name the right item and request, and to have a sentence for each cause. What those
  sentences say is tested, and so is that a loop is the shortest one.
- For rows that moved, it's tested that the page checks each drag and deletion, which rows count as inside
  the item, how a row's old menu is matched with its new one, and what the message names.
- The proofs are about plugins that have been read. Reading and writing a manifest, reloading, Undo, the
  switches, the keys and all that the views draw are tested.

## The code

It's all in site/src, and a file's tests are beside it. The rules have no vars or views.

| Files | What they do |
|-|-|
| `plugin`, `manifest`, `catalog`, `workspace`, `scenes`, `samples` | They describe the plugins, and which are on. |
| `layout`, `rulings`, `ordering`, `seating`, `settling` | They merge the menus. |
| `findings`, `obstacles`, `reports`, `swaps`, `setups`, `tally`, `survey` | They say what went wrong, in every setup. |
| `placing`, and the folder placing/ | They turn a drag or a deletion into requests. Start at placing.stet, which has the steps in order. |
| `shifts`, `reminders` | They find what a change did out of sight, and word it. |
| `offers`, `authoring` | They work out "Use these", new items and renames. |
| `document`, `session`, `surveyor`, `lookout` | They hold the page's state, and start its long work, which `pacing` spreads over frames. |
| `app`, and the views that it draws | They show it. `columns` and `ties` arrange the board. |

The tests share five files. `worlds` builds plugins by hand, `generators` makes random ones, `models` has
the plain models, `drags` drags without a page, and `steps` drives the page.

The page uses Stet's look, sortable, code_view, undo, tabs, dialog, toasts, tooltips, shortcuts, combobox
and icons. It leaves these parts:

- It leaves tree_view, because a locked row there takes no others, and the editor's menus have to stay
  fixed and still take commands. A sortable board also shows the menus side by side.
- It leaves data_table, because the grid of setups is a picture made of buttons, with no records to sort.
- It leaves panes, because the side panels have to move below the menus on a small screen.
- It leaves menus, because these menus are all open at once, to be rearranged and not chosen from.
