import widgets/tabs
import ./closeup { Closeup }
import ./passage { PassagePanel }
import ./planets { Planets }
import ./reversals { Reversals }

table Topic | label: Str {
  reversals | "Coming reversals"
  planets   | "Planets"
  notes     | "Notes"
  passage   | "Passage"
}

pub view Panels() {
  var topic = Topic.reversals

  <div>
    <tabs.Tabs
      id="topics"
      aria-label="Compose"
      items={Topic.all}
      selected={@topic}
      on.select={@topic = value}
    >
      view label(item) { {item.label} }
    </tabs.Tabs>
    <tabs.Panel id="topics" class="panel">
      match @topic {
        :reversals => <Reversals/>
        :planets => <Planets/>
        :notes => <Closeup/>
        :passage => <PassagePanel/>
      }
    </tabs.Panel>
  </div>
}
