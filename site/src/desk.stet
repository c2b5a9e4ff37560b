// The writing desk: a choice of song, its words, and the chart.
import widgets/tabs
import ./chart { Chart }
import ./editor { Editor }
import ./songbook
import ./songs { Title }

pub view Desk() {
  <tabs.Tabs
    id="songs"
    aria-label="Songs"
    items={Title.all}
    selected={songbook.title}
    on.select={songbook.open(value)}
  >
    view label(title) { {title.label} }
  </tabs.Tabs>
  <tabs.Panel id="songs" class="song"><Editor key={songbook.title}/></tabs.Panel>
  <Chart/>
}
