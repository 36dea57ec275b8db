// What the panel says while a plucked clog unravels.
import icons { Icon }
import ../reading
import ../rules/diary { Diary }
import ../sifting
import ../world { Plucked }
import ./blockages { Blockage }
import ./finds { Finds }
import ./picture { Picture }
import ./tracing { WhereNow }
import ./wording

pub view Aftermath(plucked: Plucked) {
  live next: Diary? = if plucked.next is some(corner) {
    world.survey.diary_at(corner)
  } else {
    none
  }

  <div class="sheet">
    <button class="ghost back" autofocus on.click={reading.close()}>
      <Icon name={icons.arrow_left}/>"All blockages"
    </button>
    <div class="prize"><Picture cause={plucked.cause}/></div>
    <h2>"Out comes the {wording.name_of(plucked.cause).lower_ascii()}"</h2>
    <p class="lede" role="status">{outcome(plucked)}</p>
    if plucked.diary_number is some(number) {
      <button on.click={reading.read(:old_diary(number))}>
        <Icon name={icons.book_open}/>"Read its old diary"
      </button>
    }
    if reading.followed is some(kept) { <WhereNow layers={kept.layers} filter={sifting.filter}/> }
    if @next is some(diary) { <Blockage diary={diary}/> }
    <Finds/>
  </div>
}

fn outcome(plucked: Plucked) -> Text {
  number = plucked.diary_number else return "Nothing had stuck to it yet."
  size = world.old_diaries[number].diary.size
  freed = "That set {size.with_noun("speck", "specks")} loose, oldest first."
  match plucked.next {
    some(_) => "{freed} Some are caked together, and will lodge further down while there's room."
    none => "{freed} No corner below has room for them, so they're bound for the river."
  }
}
