// What's kept of a clog once it's plucked, or of a stripe once it's raked out.
import ./calendar { Time }
import ./clog { Layer }
import ./diary { Diary }

// The diary is as it read then, and the layers say which specks those were. `left_behind` is how
// many stayed in the clog.
pub data OldDiary { diary: Diary, layers: List<Layer>, freed_at: Time, left_behind: Size = 0 }

// A clog's only stripe can't be raked, so a rake always leaves something.
pub fn OldDiary.is_raked(self) -> Bool { @left_behind > 0 }
