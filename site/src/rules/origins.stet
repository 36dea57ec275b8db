// Which old diaries the specks of a clog, or of a later old diary, last lay in.
import ./clog { Layer }
import ./old_diary { OldDiary }
import ./speck { Speck }

pub data Origin { diary_number: Size, count: Int }

pub data Origins { old_silt: List<Origin>, fresh: Int }

pub fn last_diary_of(speck: Speck, old_diaries: [OldDiary]) -> Size? {
  if speck.freed_from is none { return none }  // Most specks are fresh, and need no search.
  old_diaries.find_last_where(kept => kept.was_last_to_hold(speck))
}

spec fn count_from(id: Size, layers: [Layer], old_diaries: [OldDiary]) -> Int {
  layers.count(layer => last_diary_of(layer.speck, old_diaries) == id)
}

pub fn of(layers: [Layer], old_diaries: [OldDiary]) -> Origins {
  claim never panics
  claim every origin in result.old_silt {
    origin.diary_number < old_diaries.size
      and origin.count > 0
      and origin.count == count_from(origin.diary_number, layers, old_diaries)
  }

  claim result.fresh == layers.count(layer => last_diary_of(layer.speck, old_diaries) is none)
  claim result.old_silt.sum(origin => origin.count) + result.fresh == layers.size

  // The diary with most is first, and of two with as many, the latest.
  claim every i in 1..result.old_silt.size {
    (above, below) = (result.old_silt[i - 1], result.old_silt[i])
    above.count > below.count
      or (above.count == below.count and above.diary_number > below.diary_number)
  }

  var old_silt = List.filled_by(old_diaries.size, diary_number => Origin { diary_number, count: 0 })
  var fresh = 0
  for at, layer in layers {
    invariant old_silt.size == old_diaries.size and every id, origin in old_silt {
      origin.diary_number == id and origin.count == count_from(id, layers[..at], old_diaries)
    }

    match last_diary_of(layer.speck, old_diaries) {
      some(id) => old_silt[id].count += 1
      none => fresh += 1
    }
  }

  old_silt.retain(origin => origin.count > 0)
  old_silt.sort_by(origin => (-origin.count, -origin.diary_number))
  Origins { old_silt, fresh }
}
