import ./choices { Choices }
import ./survey { Survey }

pub fn approving_all(survey: Survey) -> Choices {
  Choices { approved: Set.of(survey.groups().map(group => group.chain)) }
}

// Any number picks an item, and every item can be picked, however many there are.
pub fn picked(items: [Str], pick: Int) -> Text { items[pick % items.size] }

// Joins the scrap that each number picks.
pub fn text_from(scraps: [Str], picks: [u8]) -> Text {
  picks.map(pick => picked(scraps, pick)).join("")
}

// Writes `number` with `count` digits, using the items as the digits. So counting up from 0 gives
// each way of choosing that many items in turn.
pub fn nth_choice(items: [Str], count: Size, number: Int) -> List<Text> {
  List.filled_by(count, place => picked(items, number / items.size.pow(place)))
}

// Every text that's made of just `count` scraps.
pub fn every_text(scraps: [Str], count: Size) -> List<Text> {
  List.filled_by(scraps.size.pow(count), number => nth_choice(scraps, count, number).join(""))
}
