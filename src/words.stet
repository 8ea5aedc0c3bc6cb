// The game's prose.
import ./survey { Measure, Profile }
import ./yard { Prop }

pub fn measurement(profile: Profile, measure: Measure) -> Text {
  match measure {
    :fence if profile.fence is none => "-"
    :trough if profile.trough is none => "-"
    :hat => if profile.has_hat { "yes" } else { "no" }
    else => "{profile.value(measure)}"
  }
}

pub table prop_effect(prop: Prop) -> Str {
  :stool  => "Whoever stands on a stool has height 1, and its 3 legs count as theirs."
  :bale   => "Whoever stands on a bale has height 2."
  :fence  => "The aliens count each creature's steps to the nearest fence."
  :trough => "The aliens count each creature's steps to the nearest trough."
  :hat    => "A hat is a hat."
  :sack   => "A sack adds 1 to the weight of whoever carries it."
}
