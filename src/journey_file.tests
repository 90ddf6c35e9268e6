import ./invent
import ./policies { defaults }

const noon = "2026-03-01T12:00:00Z"

fn read_file(text: Str) -> List<Journey> { parse(text, defaults) }

test "rows are gathered by customer, and put in order of time" {
  all = read_file(
    header() + """
      bob,2026-03-02T00:00:00Z,,,B1,5
      ann,2026-03-01T12:00:00Z,direct,,,
      ,,,,,
      ann , 2026-03-01T13:00:00+02:00 , email ,"spring, part 2",,
      """
  )
  expect all.map(journey => journey.customer) == ["ann", "bob"]
  expect all[0].records.map(record => record.campaign) == ["spring, part 2", ""]
  expect all[0].orders.is_empty() and all[1].orders.map(order => Money(order.value)) == [5]
}

test "columns are found by name, and others are ignored" {
  all = read_file(
    "\u{feff}Value,Order,note,Campaign,Channel,Time,Customer\r\n1.50,A,x,,,{noon},ann\r\n"
  )
  expect all[0].orders[0].value == 1.50
}

test "a no-break space after a name doesn't make another customer, campaign or order" {
  all = read_file("{header()}ann,{noon},email,spring\u{a0},,\nann\u{a0},{noon},,,A,1\n")
  expect all.size == 1 and all[0].records[0].campaign == "spring"
  expect read_file("{header()}ann,{noon},,,A,1\nann,{noon},,,A\u{a0},1\n") fails BadRow {
    line: 3,
    problem: :repeated_order,
  }
}

test "a blank row, spaces around quotes or two other columns of one name spoil nothing" {
  files: List<Text> = [
    "{header()}  \n,,\nann,{noon},,,A,1\n",
    "{header()}ann, {noon}, , , \"A\" , 1\n",
    "note,Note,{header()}x,y,ann,{noon},,,A,1\n",
  ]
  expect read_file(files[each(0..3)]) == read_file("{header()}ann,{noon},,,A,1\n")
}

test "names are case-sensitive" {
  all = read_file("{header()}ann,{noon},email,Spring,,\nann,{noon},,,a,1\nAnn,{noon},,,A,1\n")
  expect all.map(journey => journey.customer) == ["Ann", "ann"]
  expect all[1].records.map(record => record.campaign) == ["Spring"]
}

test "every column is needed, even with no rows" {
  expect read_file(header()).is_empty()
  expect read_file("") fails MissingColumn { name: "customer" }
  expect read_file("customer,time,channel,campaign,order\n") fails MissingColumn { name: "value" }
}

test "a bad row is refused with its line" {
  cases: List<(Text, Problem)> = [
    (",{noon},email,spring,,", :no_customer),
    ("ann,2026-03-01 12:00,email,spring,,", :bad_time),
    ("ann,{noon},,,,", :not_one_kind),
    ("ann,{noon},email,spring,B,1", :not_one_kind),
    ("ann,{noon},email,spring,,1", :not_one_kind),
    ("ann,{noon},,spring,B,1", :not_one_kind),
    (
      "ann,{noon},radio,spring,,",
      :unknown_channel(["search", "affiliate", "email", "social", "display", "direct"]),
    ),
    ("ann,{noon},email,,,", :no_campaign),
    ("ann,{noon},direct,spring,,", :unpaid_has_campaign(:direct)),
    ("ann,{noon},email,(direct),,", :reserved_campaign(["(direct)", "(unattributed)"])),
    ("ann,{noon},email,(unattributed),,", :reserved_campaign(["(direct)", "(unattributed)"])),
    ("ann,{noon},,,B,", :bad_value),
    ("ann,{noon},,,B,-0.01", :bad_value),
    ("ann,{noon},,,B,1.0005", :bad_value),
    ("ann,{noon},,,B,1.005", :ambiguous_value),
    ("ann,{noon},,,B,.990", :ambiguous_value),
    ("ann,{noon},,,B,1.234.000", :ambiguous_value),
    ("bob,{noon},,,A,1", :repeated_order),
    ("ann,{noon},,,B,999999999999999.01", :too_much_money),
    ("ann,{noon},,,B,2000000000000000", :too_much_money),
  ]
  for (row, expected) in cases {
    _ = read_file("{header()}ann,{noon},,,A,1\n{row}\n") catch BadRow(bad) {
      expect bad == BadRow { line: 3, problem: expected }
      continue
    }

    panic("{row} was accepted")
  }
}

test "a damaged file is read or refused, and never panics" (position: u16, new_byte: u8?) {
  var input = concat([header(), "ann,{noon},email,\"spring\",,\nann,{noon},,,A,12.50\n"])
  index = Int(position) % input.size
  if new_byte is some(byte) { input[index] = byte } else { input.truncate(index) }
  _ = read_file(input.utf8_lossy()) catch _ {}
}

test "a made-up journey reads back as it was written" (seed: Int, number: u16) {
  journey = invent.journey(seed, number)
  is_empty = journey.records.is_empty() and journey.orders.is_empty()
  expect read_file(header() + rows(journey)) == if is_empty { [] } else { [journey] }
}

table Space       | text: Str {
  nothing         | ""
  plain           | "  "
  tab             | "\t"
  no_break        | "\u{a0}"
  wide            | "\u{3000}"
  byte_order_mark | "\u{feff}"
  zero_width      | "\u{200b}"
  left_to_right   | "\u{200e}"
  right_to_left   | "\u{200f}"
  word_joiner     | "\u{2060}"
}

data Padding { spaces: [Space; 3] }
data CellStyle { left: Padding, right: Padding, is_quoted: Bool }
data RowStyle { cells: [CellStyle; 6], blank_row_above: List<Padding> }
data FileStyle { rows: [RowStyle; 4], others: List<Bool>, has_mark: Bool, has_cr: Bool }

fn CellStyle.write(self, cell: Str) -> Text {
  padded = "{@left.text()}{cell}{@right.text()}"
  if @is_quoted {
    "{@left.outside_quotes()}\"{padded}\"{@right.outside_quotes()}"
  } else {
    padded
  }
}

fn Padding.text(self) -> Text { @spaces.map(space => space.text).join("") }

fn Padding.outside_quotes(self) -> Text {
  @spaces.map(space => space.text).filter(text => text.is_ascii()).join("")
}

fn FileStyle.write(self, rows: [Str]) -> Text {
  var lines = List<Text>()
  for at, style in @rows {
    cells = rows[at].split(',').list()
    if not style.blank_row_above.is_empty() {
      lines.push(style.blank_row_above.map(padding => padding.text()).join(","))
    }

    others = @others.map(is_named => if is_named { "note" } else { "" }).map(cell => "{cell}")
    lines.push((List.filled_by(6, n => style.cells[n].write(cells[n])) + others).join(","))
  }

  (if @has_mark { "\u{feff}" } else { "" }) + lines.join(if @has_cr { "\r\n" } else { "\n" })
}

test "how a file is laid out never changes what's read from it" (style: FileStyle) {
  rows: List<Text> = [
    header().trim(),
    "ann,{noon},email,spring sale,,",
    "ann,{noon},direct,,,",
    "ann,{noon},,,A,12.50",
  ]
  expect read_file(style.write(rows.map(row => row[..]))) == read_file(rows.join("\n"))
}

test "what's ignored around a name still counts inside it" {
  name = "a{each(Space.all).text}b"
  all = read_file("{header()}{name},{noon},email,{name},,\n{name},{noon},,,{name},1\n")
  expect all[0].customer == name and all[0].records[0].campaign == name
  expect all[0].orders[0].id == name
}

test "padding doesn't hide a repeated order or a reserved name" {
  pad = each(Space.all).text
  expect read_file("{header()}ann,{noon},,,A,1\nann,{noon},,,{pad}A,1\n") fails BadRow {
    line: 3,
    problem: :repeated_order,
  }

  expect read_file("{header()}ann,{noon},email,(direct){pad},,\n") fails BadRow {
    line: 2,
    problem: :reserved_campaign(_),
  }
}

test "a row of zero-width joiners is blank, with or without padding" {
  pad = each(Space.all).text
  expect read_file("{header()}{pad}\u{200c},\u{200d}{pad}\n").is_empty()
}

test "a row of the wrong width, or a second column of a name that's needed, is refused" {
  row = each("ann,{noon},,,A,1,000.00", "ann,{noon},direct,,")
  expect read_file("{header()} \n{row}\n") fails csv.ParseError { line: 3, kind: :wrong_cell_count }
  expect read_file("Value ,{header()}") fails csv.ParseError { line: 1, kind: :duplicate_column }
}

// The value that's read from this cell, or none if its row is refused.
fn value_in(cell: Str) -> Money? {
  all = read_file("{header()}ann,{noon},,,A,\"{cell}\"\n") catch BadRow(_) { return none }
  Money(all[0].orders[0].value)
}

test "a value is never misread, whatever comes between its thousands" (
  number: u16,
  padding: Padding,
) {
  whole = Int(number) * each(1, 10, 1000)
  grouped = whole.with_commas().replace(",", each(".", ",", " ", "'", "\u{a0}"))
  cell = "{each("", "+")}{grouped}{each("", ".00", ",00")}{padding.text()}"
  expect value_in(cell) is not some(value) or value.units == whole * 100
}

test "a value may have any number of decimals but three" (whole: u32, hundredths: u8) {
  cents = Int(hundredths) % 100
  places = each(0..=6)
  decimals = "{cents.zero_pad(2)}0000".first_bytes(places)
  written = Int(whole) * 100
    + if places == 0 { 0 } else if places == 1 { cents / 10 * 10 } else { cents }
  expect value_in("{whole}.{decimals}")?.units == if places == 3 { none } else { written }
}

test "an exponent isn't taken for decimals" {
  expect value_in("1.5e3") == 1500 and value_in("1.250e2") == 125 and value_in("1e003") == 1000
}
