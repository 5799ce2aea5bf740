// The editor and the plugins that the page starts with. They're all made up, and so are their
// mistakes.
import ./manifest
import ./plugin { Plugin }
import ./workspace { Workspace }

const editor_text: Str = embed "samples/editor.json"
const wordsmith_text: Str = embed "samples/wordsmith.json"
const git_text: Str = embed "samples/git.json"
const markdown_text: Str = embed "samples/markdown.json"
const lint_text: Str = embed "samples/lint.json"
const format_text: Str = embed "samples/format.json"
const snippets_text: Str = embed "samples/snippets.json"
const cloud_text: Str = embed "samples/cloud.json"

// What the dialog for a new plugin starts with.
pub const template: Str = embed "samples/template.json"

pub const editor = read(editor_text)
pub const wordsmith = read(wordsmith_text)

pub const others =
  [git_text, markdown_text, lint_text, format_text, snippets_text, cloud_text].map(read)

pub const start = Workspace(wordsmith, others) catch _ { panic("the samples' ids differ") }

fn read(text: Str) -> Plugin {
  manifest.read(text) catch _ { panic("a sample can't be read") }
}

const editor_has_own_ids = editor.id == plugin.editor_id and editor.has_own_ids()

// This is what `workspace.ids_differ` needs of the editor. The build works it out.
pub proof fn the_editor_has_own_ids() { claim editor_has_own_ids }
