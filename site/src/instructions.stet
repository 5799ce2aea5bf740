// The author's manifest, which is what she takes away.
import extra/code_view
import ./manifest
import ./manifest_dialog { ManifestDialog }
import ./session

pub view Instructions() {
  var is_editing = false

  <div class="stack">
    <p class="hint">"Put this in your plugin. It follows every drag."</p>
    <button on.click={@is_editing = true}>"Edit, or paste your own"</button>
    <code_view.Code text={manifest.write(session.mine)} title="menus.json" line_numbers={false}/>
  </div>
  if @is_editing {
    <ManifestDialog
      title="Your manifest"
      slot={:mine}
      start={manifest.write(session.mine)}
      on.close={@is_editing = false}
    />
  }
}
