// The sentences that describe clogs, houses and filters.
import ../rules/calendar
import ../rules/census { Filter, Tally }
import ../rules/city { city }
import ../rules/clog { Layer, upset_behind }
import ../rules/diary { Diary, Stripe }
import ../rules/old_diary { OldDiary }
import ../rules/things { Cause }

pub fn summary(diary: Diary) -> Text {
  if diary.size == 0 { return "Nothing has stuck here yet." }
  count = "{diary.size.with_noun("speck", "specks")} in {diary.stripes.size.with_noun("stripe", "stripes")}"
  if diary.size == diary.corner.room {
    "{count}, and packed full."
  } else {
    "{count}, newest on top."
  }
}

pub fn freed(kept: OldDiary) -> Text {
  how = if kept.is_raked() { "Raked" } else { "Plucked" }
  "{how} on {calendar.describe(kept.freed_at).lower_ascii()}"
}

pub fn what_came_out(kept: OldDiary) -> Text {
  name = name_of(kept.diary.cause)
  if kept.is_raked() { "A stripe from above the {name.lower_ascii()}" } else { name }
}

pub fn old_story(kept: OldDiary) -> Text {
  if kept.is_raked() { return "The rake took just this stripe, and left the rest." }
  story_of(kept.diary.cause, kept.layers)
}

pub fn title(stripe: Stripe) -> Text {
  match stripe.materials() {
    (first, none) => first.label
    (first, some(second)) => "{first.label} and {second.label.lower_ascii()}"
  }
}

pub fn sweepers(stripe: Stripe) -> Text {
  houses = stripe.houses()
  name = city.houses[houses[0]].name
  if houses.size == 1 {
    name
  } else {
    "{name} and {(houses.size - 1).with_noun("other", "others")}"
  }
}

pub fn name_of(cause: Cause) -> Text {
  if cause is :lost(thing) { thing.label } else { "Clod of old silt" }
}

pub fn story_of(cause: Cause, layers: [Layer]) -> Text {
  if cause is :lost(thing) { return thing.story }
  match upset_behind(layers) {
    none => "It has yet to form. Only old silt will cling to it."
    some(:rake) => "It broke away when a stripe was raked out. Only old silt clings to it."
    some(:pluck(thing)) =>
      "It broke away when the {thing.label.lower_ascii()} came out. Only old silt clings to it."
  }
}

pub fn address(house: Size) -> Text {
  "{city.houses[house].trade.label}, {city.houses[house].lane}"
}

pub fn sifted(filter: Filter) -> Text {
  var words: Text = filter.material?.label else "Everything"
  if filter.house is some(house) { words.add(" from {city.houses[house].name}") }
  if filter.day is some(day) { words.add(" swept on day {day}") }
  words
}

pub fn matches(diary: Diary, filter: Filter) -> Text {
  count = diary.count(source => filter.admits(source))
  "{count.with_noun("speck matches", "specks match")} the filter"
}

pub fn fates(tally: Tally) -> Text {
  if tally.swept == 0 { return "There's none of that." }
  "{tally.moving.with_commas()} moving\n+ {tally.stuck.with_commas()} stuck"
    + "\n+ {tally.washed_out.with_commas()} washed out\n= {tally.swept.with_commas()}"
}
