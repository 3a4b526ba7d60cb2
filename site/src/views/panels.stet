import widgets/tabs
import ./planets { Planets }
import ./reversals { Reversals }

table Topic | label: Str {
  reversals | "Coming reversals"
  planets   | "Planets"
}

pub view Panels() {
  var topic = Topic.reversals

  <div>
    <tabs.Tabs
      id="topics"
      aria-label="Compose"
      items={Topic.all}
      selected={@topic}
      on.select={@topic = value}
    >
      view label(item) { {item.label} }
    </tabs.Tabs>
    <tabs.Panel id="topics" class="panel">
      match @topic {
        :reversals => <Reversals/>
        :planets => <Planets/>
      }
    </tabs.Panel>
  </div>
}
