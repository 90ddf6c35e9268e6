// The text file in which the team sets its policy, with a line for each channel or setting.
import ./journeys { Channel }
import ./policies { Percent, Policy, Shares, day }

pub table Problem  | message: Str {
  bare_cr          | "a CR has to be followed by LF, so end each line in LF or CR LF"
  unknown_line     | "a line should start with advertising, unpaid, reload or shares"
  bad_channel_line | "a channel needs just a name and a length, as in: advertising sms 2d"
  bad_reload_line  | "reload needs just a length, as in: reload 30m"
  bad_shares_line  | "shares needs just three percentages, as in: shares 40 20 40"
  bad_name         | "a channel's name can have only a to z, 0 to 9, _ and -"
  reserved_name    | "a channel can't be called unattributed"
  changed_kind     | "the six built-in channels keep their kinds, and only direct is unpaid"
  bad_length       | "a length should be a whole number and m, h or d, from zero to 3650 days"
  bad_percent      | "a share should be a whole number from 0 to 100"
  bad_total        | "the shares should add up to 100"
  repeated_channel | "an earlier line has the same channel"
  repeated_setting | "an earlier line has the same setting"
}

pub data BadLine { line: Size, problem: Problem }

BadLine is Shown {
  fn text(self) -> Text { "policy line {@line}: {@problem.message}" }
}

const blanks = ascii_set(" \t")
const name_bytes = ascii_set_where(byte => byte is 'a'..='z' | '0'..='9' | '_' | '-')
const max_length = day * 3650

table Unit | length: Duration {
  d        | day
  h        | 1h
  m        | 1m
}

fn read_length(word: Str) -> Duration {
  unit = Unit.all.first_where(each => word.ends_with(each.name)) else fail Problem.bad_length
  digits = word.trim_suffix(unit.name)
  count = digits.parse_digits_max(10, max_length / unit.length) else fail Problem.bad_length
  unit.length * count
}

fn read_channel(name: Str, is_unpaid: Bool) -> Channel {
  if not name.bytes.all(byte => name_bytes.has(byte)) { fail Problem.bad_name }
  if name == "unattributed" { fail Problem.reserved_name }
  if policies.defaults.channels().first_where(each => each.name() == name) is some(built_in) {
    if built_in.is_unpaid() != is_unpaid { fail Problem.changed_kind }
    return built_in
  }

  if is_unpaid { :unpaid(Frozen.of("{name}")) } else { :advertising(Frozen.of("{name}")) }
}

fn read_percent(word: Str) -> Percent {
  word.parse_digits_max(10, 100) else fail Problem.bad_percent
}

fn read_shares(words: [Str]) -> Shares {
  percents = words.map(word => read_percent(word))
  [first, between, last] = percents else fail Problem.bad_shares_line
  if first + between + last != 100 { fail Problem.bad_total }
  Shares { first, between, last }
}

// What has been read so far. The names are kept apart, since a channel may be called "reload".
type Gathered {
  policy: Policy = policies.defaults,
  channel_names: Set<Text> = Set(),
  setting_names: Set<Text> = Set(),
}

fn Gathered.add(edit self, keyword: Str, values: [Str]) {
  if @setting_names.has(keyword) { fail Problem.repeated_setting }
  match keyword {
    "advertising" | "unpaid" => {
      [name, length] = values else fail Problem.bad_channel_line
      if @channel_names.has(name) { fail Problem.repeated_channel }
      channel = read_channel(name, is_unpaid: keyword == "unpaid")
      @policy.windows[channel] = read_length(length)
      @channel_names.add(name)
    }
    "reload" => {
      [length] = values else fail Problem.bad_reload_line
      @policy.reload_gap = read_length(length)
      @setting_names.add(keyword)
    }
    "shares" => {
      @policy.shares = read_shares(values)
      @setting_names.add(keyword)
    }
    else => fail Problem.unknown_line
  }
}

// Bytes that aren't UTF-8 do no harm in a comment, and make any other line a bad one.
pub fn parse(bytes: [u8]) -> Policy {
  var gathered = Gathered {}
  text = bytes.utf8_lossy()
  for at, line in text.lines() {
    // An editor may show what follows a CR as a new line, while here it's part of the comment.
    if line.has('\r') { fail BadLine { line: at + 1, problem: :bare_cr } }
    words = line.split_in(blanks).filter(word => not word.is_empty())
    if words.is_empty() or words[0].starts_with("#") { continue }
    gathered.add(words[0], words[1..]) catch problem { fail BadLine { line: at + 1, problem } }
  }

  gathered.policy
}

// Uses the largest unit that's exact.
fn write_length(length: Duration) -> Text {
  unit = Unit.all.first_where(each => length.round_down(each.length) == length)
    else panic("a length is a whole number of minutes")
  "{length / unit.length}{unit.name}"
}

// Returns a line for every channel and setting, for `parse` to read.
pub fn write(policy: Policy) -> Text {
  var text = ""
  for channel in policy.channels() {
    kind = if channel.is_unpaid() { "unpaid" } else { "advertising" }
    text += "{kind} {channel.name()} {write_length(policy.windows[channel])}\n"
  }

  text += "reload {write_length(policy.reload_gap)}\n"
  text + "shares {policy.shares.first} {policy.shares.between} {policy.shares.last}\n"
}
