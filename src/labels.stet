// Labels the lines of a report, so that a reader can't take one for another.
import unicode
import ./policies { Policy }
import ./shares { Earner }

pub const total = "Total"

// A campaign goes by its name, unless that looks like another label. Then it's spelled out.
pub fn of(earners: [Earner], policy: Policy) -> List<Text> {
  var uses = Map<Text, Int>()
  for reserved in shares.reserved_labels(policy) + [total] { uses[reserved] = 1 }
  for earner in earners {
    if earner is :campaign(name) { uses.increment(appearance(name)) }
  }

  earners.map(earner => {
    :campaign(name) = earner else return earner.label()
    seen = appearance(name)
    if uses[seen] > 1 or seen.starts_with("\"") { spelled_out(name) } else { name }
  })
}

// Leaves out what's invisible or unprintable, and gives accents and spaces one spelling each.
fn appearance(name: Str) -> Text {
  var visible = ""
  for char in name.chars {
    is_unprintable = char.is_unsafe_to_print() or char == '\u{fffd}'
    if not is_unprintable and not unicode.is_default_ignorable(char) { visible.push_char(char) }
  }

  unicode.trim(unicode.nfkc(visible))
}

// Puts a name in quotes, with a code for each character that isn't plain ASCII.
fn spelled_out(name: Str) -> Text {
  var inside = ""
  for char in name.chars {
    inside += match char {
      '"' | '\\' => "\\{char}"
      ' '..='~' => "{char}"
      else => "\\u\{{Int(char).hex(1)}}"
    }
  }

  "\"{inside}\""
}
