// The offer to rake out a picked stripe, and the news that it's been done.
import icons { Icon }
import ../reading
import ../rules/diary { Diary }
import ../world

pub view Rake(diary: Diary, on.rake) {
  <div class="rake">
    if diary.can_be_raked() {
      <button on.click={on.rake()}><Icon name={icons.shovel}/>"Rake it out"</button>
    } else {
      <p class="hint">"A clog's only stripe can't be raked. Pluck it out instead."</p>
    }
  </div>
}

pub view Raked(number: Size) {
  <p id="raked" class="raked" role="status" tabindex="-1">
    "Raked out {world.old_diaries[number].diary.size.with_noun("speck", "specks")}. "
    <button class="link" on.click={reading.read(:old_diary(number))}>"Read their old diary"</button>
  </p>
}
