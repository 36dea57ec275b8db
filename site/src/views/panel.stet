import ../reading
import ./aftermath { Aftermath }
import ./blockages { Blockages }
import ./diary_sheet { DiarySheet }

pub view Panel() {
  <aside class="panel">
    if reading.diary is some(clog) {
      <DiarySheet key={clog.corner.junction} clog={clog}/>
    } else if reading.subject is :plucked(plucked) {
      <Aftermath plucked={plucked}/>
    } else {
      <Blockages/>
    }
  </aside>
}
