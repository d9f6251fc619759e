// The switch between the blueprint and the print.
import widgets/tabs
import ../framing { View }
import ../studio

pub view ViewSwitch() {
  <tabs.Tabs
    id="views"
    aria-label="View"
    items={View.all}
    selected={studio.framed.view}
    on.select={studio.show(value)}
  >
    view label(choice) { {choice.label} }
  </tabs.Tabs>
}
