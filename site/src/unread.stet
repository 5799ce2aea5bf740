// Says so when the samples have taken the place of saved work that can't be read.
import extra/code_view
import ./copying
import ./document

action copy_saved(text: Text) {
  skip if running

  await copying.copy_text(text, "The saved text is copied.", "it")
}

pub view Unread() {
  text = document.unread else return

  <div class="alert warning">
    <div class="stack">
      <p role="alert">
        <strong>"Your saved work couldn't be read,"</strong>
        " so the page has loaded the samples. Your changes are saved in its place, "
        "so copy its text before you leave if you want it."
      </p>
      <button class="small" on.click={copy_saved(text)}>"Copy its text"</button>
      <details>
        <summary>"The saved text"</summary>
        <code_view.Lines text={text} line_numbers={false} wrap/>
      </details>
    </div>
  </div>
}
