// Labels the lines of a report, so that a reader can't take one for another.
import unicode
import ./earners { Earner }
import ./policies { Policy }

pub const total = "Total"

// What an earner is called, however like another's label that looks.
pub fn plain(earner: Earner) -> Text {
  match earner {
    :campaign(name) => name
    :unpaid(channel) => "({channel.name()})"
    :unattributed => "(unattributed)"
  }
}

// The labels of the earners that aren't campaigns, which no campaign may be called.
pub fn reserved(policy: Policy) -> List<Text> {
  unpaid = policy.channels().filter(channel => channel.is_unpaid())
  unpaid.map(channel => plain(:unpaid(channel))) + [plain(:unattributed)]
}

// A campaign goes by its name, unless that looks like another label. Then it's spelled out.
pub fn of(earners: [Earner], policy: Policy) -> List<Text> {
  var uses = Map<Text, Int>()
  for label in reserved(policy) + [total] { uses[label] = 1 }
  for earner in earners {
    if earner is :campaign(name) { uses.increment(appearance(name)) }
  }

  earners.map(earner => {
    :campaign(name) = earner else return plain(earner)
    seen = appearance(name)
    if uses[seen] > 1 or seen.starts_with("\"") { spelled_out(name) } else { name }
  })
}

// Leaves out what's invisible or unprintable, and gives accents and spaces one spelling each.
fn appearance(name: Str) -> Text {
  var visible = ""
  for char in name.chars {
    is_unprintable = char.is_unsafe_to_print() or char == '\u{fffd}'
    if not is_unprintable and not unicode.is_default_ignorable(char) { visible.push_char(char) }
  }

  unicode.trim(unicode.nfkc(visible))
}

// Puts a name in quotes, with a code for each character that isn't plain ASCII.
fn spelled_out(name: Str) -> Text {
  var inside = ""
  for char in name.chars {
    inside += match char {
      '"' | '\\' => "\\{char}"
      ' '..='~' => "{char}"
      else => "\\u\{{Int(char).hex(1)}}"
    }
  }

  "\"{inside}\""
}
