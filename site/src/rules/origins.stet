// Which old diaries the specks of a clog, or of a later old diary, last lay in.
import ./clog { Layer }
import ./old_diary { OldDiary }
import ./speck { Speck }

pub data Origin { old_diary: Size, count: Int }

pub data Origins { old_silt: List<Origin>, fresh: Int }

// A speck that has come loose knows where and when. No two old diaries have both in common, since
// a clog takes time to gather its first speck.
pub fn last_diary_of(speck: Speck, old_diaries: [OldDiary]) -> Size? {
  junction = try speck.freed_from
  old_diaries.find_last_where(
    kept => kept.plucked_at == speck.started and kept.diary.corner.junction == junction
  )
}

pub fn of(layers: [Layer], old_diaries: [OldDiary]) -> Origins {
  var old_silt = List.filled_by(old_diaries.size, old_diary => Origin { old_diary, count: 0 })
  var fresh = 0
  for layer in layers {
    match last_diary_of(layer.speck, old_diaries) {
      some(id) => old_silt[id].count += 1
      none => fresh += 1
    }
  }

  old_silt.retain(origin => origin.count > 0)
  old_silt.sort_by(origin => (-origin.count, -origin.old_diary))
  Origins { old_silt, fresh }
}
