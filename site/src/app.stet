import icons { Icon }
import widgets/toasts
import ./board { Board }
import ./session
import ./shelf { Shelf }

view Page() {
  <div class="app">
    <header class="top">
      <Icon name={icons.list_tree}/>
      <h1>"Where Plugin Menus Land"</h1>
    </header>
    <aside class="left" aria-label="Setups">
      <Shelf/>
    </aside>
    <main class="stage">
      <p class="lead">
        "You're writing " <strong>{session.mine.name}</strong>
        ", a plugin for the Quill editor. Drag its commands to where they belong."
      </p>
      <Board/>
    </main>
    <toasts.ToastList/>
  </div>
}
