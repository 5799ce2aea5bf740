# Reviews

## 2027-01-08, of 9f897e9

**What I tried.** In Chromium, on the built page: renames with odd, long and non-English labels, Undo
and Start over, two tabs, full storage, an empty workspace, and up to 900 commands. In tests that aren't
committed: every character below U+1FFFF as a label, saved and read back, and some 28,000 random series
of drags and deletions beside the samples, half with plugins off, comparing her items' order in every
setup after each step. 750 longer series also had submenus and offers. I found three bugs, and none of
them contradicts a claim.

### 1. Renaming to an invisible label panics, and a reload then loses all her work

**Input.** From the samples, add the command "Reading Time" and drag it above Zoom In. Press Rename,
paste a zero-width space (U+200B) over the label, and press Enter. Reload. U+200C, U+200D and U+2060 do
the same, and so does U+200B with spaces around it. Such characters come along with text that's copied
from web pages, and the field looks empty.

**Right answer.** Nothing changes. The ticket and README.md say so of a blank label, and "Add command"
and the manifest reader both count this one as blank. README.md also says that the page never writes
saved work that it can't read.

**What it did.** It panicked ("only a readable workspace is kept") and showed "Something went wrong."
The menus still showed Reading Time, as if nothing had happened, but the saved work already had the
blank label. After the reload, the samples had replaced her whole workspace, with no message. Nothing on
the page brings it back, though the browser's storage has it as `workspace.unread`.

### 2. A drag or a deletion reorders her other items in a setup that isn't on screen

Both inputs begin with the six sample plugins on, and her manifest replaced by
`{"id": "w", "name": "W", "items": []}`. Add the commands X, Y and Z, in that order.

**Input A, where nothing warns her.**

1. Drag X to the top of Tools › Git, Y to the top of Tools › Markdown, and Z to just below X.
2. With Git and Markdown off, Tools has Terminal, X, **Z**, Check Spelling, **Y**.
3. With Markdown on and Git off, drag X to just below Insert Table.
4. Switch Markdown off again.

**What it did.** Tools has Terminal, Check Spelling, **Y**, X, **Z**. Z, which she didn't touch, has left
its place under Terminal and changed places with Y. The grid says 64 of 64, and the only message is the
reminder that X still goes in Git's submenu.

**Input B, which also breaks a green grid.**

1. In Tools › Git, drag X to just below Push, then Y to just above X, and Z to just above Y.
2. Switch Git off, and drag Y above Terminal. Tools has **Y**, Terminal, **Z**, X, and the grid says 64 of 64.
3. Switch Git on. Drag X to just above Check Spelling, or delete it.
4. Switch Git off.

**What it did.** Tools begins **Z**, **Y**, Terminal. There was no message at step 3, and no swap is
reported. The grid falls to 32 of 64, since the page gave Z `before w.y`, which contradicts Z's own
`after editor.terminal`.

**Right answer.** With those plugins off, Z stays above Y in A, and Y stays above Z in B. README.md says
"When you drag or delete an item, those left behind keep their order in every setup." Its one exception
is a swap that's reported, and neither of these is. For B it also says that no request is added for order
if it would be a problem. The random series had 43 such reversals in 14,000 with plugins off, all in
Tools, and none in the 14,000 with every plugin on.

### 3. With large plugins, one drop can freeze the page for nearly two minutes

**Input.** Her plugin `me` and eight others, `p0` to `p7`, each have 100 commands, `c0` to `c99`. Each
command asks for `inside editor.tools`, `before editor.settings` and, but for the first, `after` its
plugin's previous command. Nothing conflicts, and the grid is all green. Move `me.c0` down two rows.

**Right answer.** A few seconds, which is README.md's figure for trying every setup with large plugins.
If the commands only ask to follow one another from Terminal, the same 900 take 1.7 s for the drop and 3 s
for the grid.

**What it did.** The page didn't answer for 109 s after the drop. The grid then took another 59 s, and had
taken 73 s on loading. That's a very large menu, but smaller ones freeze it too: 13 s for nine plugins of
50 commands, 10 s for four of 100, and 14 s for 300 of hers beside the samples.

### For the owner to decide

I saw each of these. README.md allows them, but they could hurt an author.

- **A typo in the plugin's part of an id passes.** A command with `inside editor.view`,
  `after edtor.zoom-in`, `before editor.full-screen` lands above Full Screen, and the page says that it
  "lands cleanly in every setup". So does one with `inside Editor.edit`, `inside editor.tools`, though no
  plugin's id can have a capital.
- **A rename changes an id that may be published,** with no message, and there's no way to change just
  the label. Even "Word Count" to "word count" turns `wordsmith.count` into `wordsmith.word-count`. Plugins
  that aren't loaded would lose their anchor, and only README.md says so.
- **Ids lose every letter outside a to z.** "Übersicht" gives `wordsmith.bersicht`, and "字数" gives
  `wordsmith.item`.
- **Deleting an item that a loaded plugin names may bring no warning.** Add Zen from the ticket's case 5,
  and delete Focus Mode. No row moves, so there's no message, though Zen's request now fails. A rename
  guards against that.
- **"Use these" can undo a drop that she made in another setup.** Put her empty submenu M in Tools, and
  her command A above Push in Git's submenu. With Git off, drag A into M. The page's own requests now count
  as a problem whenever Git is off ("can't go before git.push"). With Git on, "Use these" ends that by
  taking A out of M. It lists the new requests, but doesn't say that A will move.
- **Saved work that can't be read gives way to the samples with no message.** That's what turns bug 1 into
  lost work.

## 2027-01-08, of 230494a

The code is the same as in the review above, whose three bugs are still open. I looked elsewhere.

**What I tried.** In Chromium, on the built page: 18 odd or broken manifests, moving rows by keys, taps
and touch, Undo during a drag and in a dialog, the field for adding requests, Back after another tab has
saved, blocked storage, copying and pasting back, a phone's screen, 60 nested submenus, and offers among
50 items that swap. None of that went wrong. In tests that aren't committed: 60,000 series of drops,
deletions and offers in tangles, nests and crowds had no panic, and no drop that depended on the load
order. In 24,000 more, among ordinary plugins, I watched where untouched rows land in every setup, and
which problems the page's own requests bring. I found two bugs, and saw both in Chromium. Neither
contradicts a claim.

### 1. A drop undoes an earlier one in another setup, and moves another plugin's row, with no warning

**Input.** From the samples as the page starts:

1. Switch Markdown off, and drag Add Footnote to just above Git. Tools begins Terminal, **Add Footnote,
   Git**, Check Spelling.
2. Switch Markdown on. In Tools › Markdown, drag Word Count to just above Add Footnote.
3. Switch Markdown off.

**Right answer.** Add Footnote is still under Terminal, where she put it, and Git is still above Check
Spelling. She dragged neither at step 2. README.md says that it's the dropped item that goes along if the
other can't give way, and that she's told if a drop moves any other row. It admits that only the setup on
screen is checked, but not that the page's requests may rearrange the others. Nothing forces the move:
without Word Count's `after editor.spelling`, the drop still lands, and Tools begins Terminal, Word Count,
Add Footnote, Git, Check Spelling.

**What it did.** Tools begins Terminal, Check Spelling, Word Count, **Add Footnote, Git**. So the
instructions that she copies move Git's submenu for anyone who has Git and not Markdown. There's no
message and no card. With just two commands in her plugin, the same moves end at 64 of 64 and "lands
cleanly in every setup". This isn't bug 2 above, since no two of her items change order.

With Git, Markdown and Cloud Sync loaded and sometimes off, 58 of 1,500 random series of up to eight
changes moved an untouched row in some setup. I didn't check that each could have been avoided.

### 2. A drop in her own submenu names another plugin's item for nothing, and that request then fails

**Input.** Replace her manifest by `{"id": "w", "name": "W", "items": []}`. Add the submenu Prose, and
drag it above Terminal. Add this plugin:

    {"id": "zen", "name": "Zen", "items": [
      {"id": "zen.dim", "label": "Dim Lights", "place": ["inside w.prose"]}]}

Add the command X, and drag it into Prose, above Dim Lights.

**Right answer.** X asks only for `inside w.prose`. That gives the same menus, and 128 of 128. SPEC.md
prefers anchors that are always present, and README.md says that a drop names another plugin's item "only
to get between crowded rows or inside that plugin's submenu". This is neither.

**What it did.** X also got `before zen.dim`, and the grid shows 64 of 128, with "“X” can't go before
zen.dim" whenever Zen is off. "Use these" isn't offered, so she has to work out that the page's request
can be removed. A drop in a third plugin's submenu that has no rows of its own does the same.

### For the owner to decide

I saw each of these in Chromium. README.md allows them, but they could hurt an author.

- **A drop can write requests that contradict each other.** It's reported, but only as a problem of hers
  in other setups. With an empty manifest, add X and Y, and drag X above Insert Link. With Markdown off,
  drag X above Terminal. With it on, drag Y above X. The grid shows 32 of 64, since Y's new `before w.x`
  and `after editor.spelling` can't both hold. Y gets an offer only once Markdown is off again. It can also
  happen when every drag is made with all plugins on. Add one whose command asks for `inside git.menu`,
  `inside editor.tools`, `after git.commit`, `after editor.spelling`. Drag X above Git, and Y to the end of
  Git's submenu. The grid shows 96 of 128.
- **Moving a command by one row throws away its second home.** With Markdown off, drag Add Footnote into
  Edit. With Markdown on, move it up a row in Markdown's submenu. Without Markdown it now goes in Tools,
  and there's no message.
- **A drag deletes her requests about plugins that aren't loaded.** Paste a command with `inside vim.menu`,
  `inside editor.view`, `after vim.mode`, `after editor.zoom-in`, and move it within View. Both requests
  about Vim leave her instructions, with no message. Only eight plugins can be loaded.
- **A command can be in More Commands while the grid is green.** Add a plugin whose submenu asks only for
  `inside git.menu`, and drop her command in it. With Git off it's in More Commands › Hub, though it also
  asks for Tools, and the page says that it "lands cleanly in every setup".
- **A drag can break a loaded plugin's request unseen.** Add Zen from the ticket's case 5, switch it off,
  and drag Focus Mode to Edit. There's no message or card. Only with Zen on does its failing request show,
  under "Other plugins' own".
- **A request that no setup could honor passes.** `inside editor.edit`, `after editor.paste`,
  `before editor.print` gets 64 of 64, though Print is always in File.
