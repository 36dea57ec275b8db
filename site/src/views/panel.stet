import widgets/tabs
import ../reading { Tab }
import ./aftermath { Aftermath }
import ./blockages { Blockages }
import ./diary_sheet { ClogSheet, OldDiarySheet }
import ./sweepers { Sweepers }

pub view Panel() {
  <aside class="panel">
    <tabs.Tabs
      id="panel"
      aria-label="What to read"
      items={Tab.all}
      selected={reading.tab}
      on.select={reading.show_tab(value)}
    >
      view label(tab) { {tab.label} }
    </tabs.Tabs>
    <tabs.Panel id="panel">
      if reading.tab == :sweepers {
        <Sweepers/>
      } else if reading.sheet is some(:clog(diary, layers)) {
        <ClogSheet
          key={diary.corner.junction}
          diary={diary}
          layers={layers}
          can_pluck={reading.pluckable is not none}
        />
      } else if reading.sheet is some(:old_diary(number, kept)) {
        <OldDiarySheet key={number} number={number} kept={kept}/>
      } else if reading.subject is :plucked(plucked) {
        <Aftermath plucked={plucked}/>
      } else {
        <Blockages/>
      }
    </tabs.Panel>
  </aside>
}
