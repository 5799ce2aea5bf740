import widgets/tabs
import ./inspector { Inspector }
import ./instructions { Instructions }
import ./problems { Problems }
import ./session { Panel }

pub view SidePanel() {
  <tabs.Tabs
    id="panel"
    aria-label="Details"
    items={Panel.all}
    selected={session.panel}
    on.select={session.open(value)}
  >
    view label(panel) {
      {panel.title}
      if panel == :problems and not session.my_problems.is_empty() {
        " " <span class="badge warning">{session.my_problems.size}</span>
      }
    }
  </tabs.Tabs>
  <tabs.Panel id="panel" class="panel" key={session.panel}>
    match session.panel {
      :problems => <Problems/>
      :item => <Inspector/>
      :instructions => <Instructions/>
    }
  </tabs.Panel>
}
