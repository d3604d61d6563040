// A ride's star. Gold is solid and silver is hollow, and each is named, so color isn't needed.
import icons { Icon }

pub fn star_name(is_gold: Bool) -> Str {
  if is_gold { "gold star" } else { "silver star" }
}

pub view Star(is_gold: Bool) {
  <em class="award" class.gold={is_gold}><Icon name={icons.star}/> {star_name(is_gold)}</em>
}
