data Pair is csv.Csv { a: Text, b: Text }

// Reads the text all at once, with a reader that stops at the first broken row.
fn strictly(text: Str) -> List<(Size, Text, Text)>? {
  var rows = List<(Size, Text, Text)>()
  {
    var reader = csv.named_reader(text, ',')
    while reader.next() {
      (a, b) = (tidy(reader.row[1]), tidy(reader.row[0]))
      if not reader.row.all(cell => cell.is_blank()) { rows.push((reader.row_number, a, b)) }
    }
  } catch _ {
    return none
  }

  rows
}

const pieces = ["x,y\n", "x", " ", ",", "\"", "\"x\"", "\"x\r\ny\"", "\n", "\r\n", "\r", "\u{feff}"]

test "going on after a broken row changes nothing about which tables are read, or how" (
  choices: List<u8>,
) {
  heading = each("b,a\n", "\u{feff}\"B\",A\r\n", "\u{feff}\n\n\"b\n\",a\n")
  text = heading + choices.first_items(8).map(at => pieces[at % pieces.size]).join("")
  var mistakes = Mistakes {}
  rows = read_rows<Pair>(Source { name: "table", text }, edit mistakes)
  found = rows.numbered.map(((number, pair)) => (number, tidy(pair.a), tidy(pair.b)))
  expect strictly(text) == if rows.unread == Unread {} { some(found) } else { none }
}

test "a row may be of any length, and a heading may have any characters" {
  var mistakes = Mistakes {}
  text = "a,\"Notes, \"\"if any\"\"\",,b\n1,,,{"x".repeat(2 << 20)}"
  rows = read_rows<Pair>(Source { name: "table", text }, edit mistakes)
  expect mistakes.lines.is_empty() and rows.numbered.map(((_, pair)) => pair.b.size) == [2 << 20]
}
