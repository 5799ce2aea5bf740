# Reviews

## 2027-01-08, of 9f897e9

**What I tried.** In Chromium, on the built page: renames with odd, long and non-English labels, Undo
and Start over, two tabs, full storage, an empty workspace, and up to 900 commands. In tests that aren't
committed: every character below U+1FFFF as a label, saved and read back, and some 28,000 random series
of drags and deletions beside the samples, half with plugins off, comparing her items' order in every
setup after each step. 750 longer series also had submenus and offers. I found three bugs, and none of
them contradicts a claim.

### 1. Renaming to an invisible label panics, and a reload then loses all her work

**Input.** From the samples, add the command "Reading Time" and drag it above Zoom In. Press Rename,
paste a zero-width space (U+200B) over the label, and press Enter. Reload. U+200C, U+200D and U+2060 do
the same, and so does U+200B with spaces around it. Such characters come along with text that's copied
from web pages, and the field looks empty.

**Right answer.** Nothing changes. The ticket and README.md say so of a blank label, and "Add command"
and the manifest reader both count this one as blank. README.md also says that the page never writes
saved work that it can't read.

**What it did.** It panicked ("only a readable workspace is kept") and showed "Something went wrong."
The menus still showed Reading Time, as if nothing had happened, but the saved work already had the
blank label. After the reload, the samples had replaced her whole workspace, with no message. Nothing on
the page brings it back, though the browser's storage has it as `workspace.unread`.

### 2. A drag or a deletion reorders her other items in a setup that isn't on screen

Both inputs begin with the six sample plugins on, and her manifest replaced by
`{"id": "w", "name": "W", "items": []}`. Add the commands X, Y and Z, in that order.

**Input A, where nothing warns her.**

1. Drag X to the top of Tools › Git, Y to the top of Tools › Markdown, and Z to just below X.
2. With Git and Markdown off, Tools has Terminal, X, **Z**, Check Spelling, **Y**.
3. With Markdown on and Git off, drag X to just below Insert Table.
4. Switch Markdown off again.

**What it did.** Tools has Terminal, Check Spelling, **Y**, X, **Z**. Z, which she didn't touch, has left
its place under Terminal and changed places with Y. The grid says 64 of 64, and the only message is the
reminder that X still goes in Git's submenu.

**Input B, which also breaks a green grid.**

1. In Tools › Git, drag X to just below Push, then Y to just above X, and Z to just above Y.
2. Switch Git off, and drag Y above Terminal. Tools has **Y**, Terminal, **Z**, X, and the grid says 64 of 64.
3. Switch Git on. Drag X to just above Check Spelling, or delete it.
4. Switch Git off.

**What it did.** Tools begins **Z**, **Y**, Terminal. There was no message at step 3, and no swap is
reported. The grid falls to 32 of 64, since the page gave Z `before w.y`, which contradicts Z's own
`after editor.terminal`.

**Right answer.** With those plugins off, Z stays above Y in A, and Y stays above Z in B. README.md says
"When you drag or delete an item, those left behind keep their order in every setup." Its one exception
is a swap that's reported, and neither of these is. For B it also says that no request is added for order
if it would be a problem. The random series had 43 such reversals in 14,000 with plugins off, all in
Tools, and none in the 14,000 with every plugin on.

### 3. With large plugins, one drop can freeze the page for nearly two minutes

**Input.** Her plugin `me` and eight others, `p0` to `p7`, each have 100 commands, `c0` to `c99`. Each
command asks for `inside editor.tools`, `before editor.settings` and, but for the first, `after` its
plugin's previous command. Nothing conflicts, and the grid is all green. Move `me.c0` down two rows.

**Right answer.** A few seconds, which is README.md's figure for trying every setup with large plugins.
If the commands only ask to follow one another from Terminal, the same 900 take 1.7 s for the drop and 3 s
for the grid.

**What it did.** The page didn't answer for 109 s after the drop. The grid then took another 59 s, and had
taken 73 s on loading. That's a very large menu, but smaller ones freeze it too: 13 s for nine plugins of
50 commands, 10 s for four of 100, and 14 s for 300 of hers beside the samples.

### For the owner to decide

I saw each of these. README.md allows them, but they could hurt an author.

- **A typo in the plugin's part of an id passes.** A command with `inside editor.view`,
  `after edtor.zoom-in`, `before editor.full-screen` lands above Full Screen, and the page says that it
  "lands cleanly in every setup". So does one with `inside Editor.edit`, `inside editor.tools`, though no
  plugin's id can have a capital.
- **A rename changes an id that may be published,** with no message, and there's no way to change just
  the label. Even "Word Count" to "word count" turns `wordsmith.count` into `wordsmith.word-count`. Plugins
  that aren't loaded would lose their anchor, and only README.md says so.
- **Ids lose every letter outside a to z.** "Übersicht" gives `wordsmith.bersicht`, and "字数" gives
  `wordsmith.item`.
- **Deleting an item that a loaded plugin names may bring no warning.** Add Zen from the ticket's case 5,
  and delete Focus Mode. No row moves, so there's no message, though Zen's request now fails. A rename
  guards against that.
- **"Use these" can undo a drop that she made in another setup.** Put her empty submenu M in Tools, and
  her command A above Push in Git's submenu. With Git off, drag A into M. The page's own requests now count
  as a problem whenever Git is off ("can't go before git.push"). With Git on, "Use these" ends that by
  taking A out of M. It lists the new requests, but doesn't say that A will move.
- **Saved work that can't be read gives way to the samples with no message.** That's what turns bug 1 into
  lost work.
