import widgets/tabs
import ./inspector { Inspector }
import ./instructions { Instructions }
import ./problems { Problems }
import ./session { Panel }
import ./surveyor

pub view SidePanel() {
  live count = session.my_problems.size + surveyor.swaps_here.size

  <tabs.Tabs
    id="panel"
    aria-label="Details"
    items={Panel.all}
    selected={session.panel}
    on.select={session.open(value)}
  >
    view label(panel) {
      {panel.title}
      if panel == :problems and @count > 0 {
        " " <span class="badge warning">{@count}</span>
      }
    }
  </tabs.Tabs>
  <tabs.Panel id="panel" class="panel" key={session.panel}>
    match session.panel {
      :problems => <Problems/>
      :item => <Inspector/>
      :instructions => <Instructions/>
    }
  </tabs.Panel>
}
