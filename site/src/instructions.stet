// The author's manifest, which is what she takes away.
import extra/code_view
import ./manifest
import ./session

pub view Instructions() {
  <div class="stack">
    <p class="hint">"Put this in your plugin. It follows every drag."</p>
    <code_view.Code text={manifest.write(session.mine)} title="menus.json" line_numbers={false}/>
  </div>
}
