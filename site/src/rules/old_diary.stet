// What's kept of a clog once it's plucked.
import ./calendar { Time }
import ./clog { Layer }
import ./diary { Diary }

// The diary is as it read at the pluck, and the layers say which specks those were.
pub data OldDiary { diary: Diary, layers: List<Layer>, plucked_at: Time }
