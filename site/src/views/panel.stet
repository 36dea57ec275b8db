import widgets/tabs
import ../reading { Tab }
import ./aftermath { Aftermath }
import ./blockages { Blockages }
import ./diary_sheet { DiarySheet }
import ./sweepers { Sweepers }

pub view Panel() {
  <aside class="panel">
    <tabs.Tabs
      id="panel"
      aria-label="What to read"
      items={Tab.all}
      selected={reading.tab}
      on.select={reading.show_tab(value)}
    >
      view label(tab) { {tab.label} }
    </tabs.Tabs>
    <tabs.Panel id="panel">
      if reading.tab == :sweepers {
        <Sweepers/>
      } else if (reading.opened, reading.diary) is (some(id), some(clog)) {
        <DiarySheet key={id} id={id} clog={clog}/>
      } else if reading.subject is :plucked(plucked) {
        <Aftermath plucked={plucked}/>
      } else {
        <Blockages/>
      }
    </tabs.Panel>
  </aside>
}
