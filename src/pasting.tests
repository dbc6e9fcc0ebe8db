// Reading pasted lines.
import ./helpers { line, ragged_lines, three_lines }

test "a paste takes tabs or spaces, and a point or a comma, and skips blank lines" {
  expect read(three_lines, 2) == [line(24.5, 18, 2), line(30, 16, 1)]
  expect read("  6  3,0\t\r\n \t\r\n152.00\u{a0}60 999\r\n", 2) == [line(6, 3), line(152, 60, 999)]
  expect read(each("", " \n\t\n"), 9) fails e and e.message == "Paste at least one line."
}

test "the first bad line is named, with what's wrong" {
  (bad, reason) = each(
    ("24.25 18", "a width"),
    ("5.9 18", "a width"),
    ("152.1 18", "a width"),
    ("Width 18", "a width"),
    ("24 60.1", "a height"),
    ("24 2,9", "a height"),
    ("24 18m", "a height"),
    ("24", "perhaps a count"),
    ("24 18 2 2", "perhaps a count"),
    ("24 18 0", "whole count"),
    ("24 18 1000", "whole count"),
    ("24 18 1.5", "whole count"),
    ("24 18 1,000", "whole count"),
    ("24 18 -1", "whole count"),
  )
  expect read("{three_lines}\n{bad}\nworse", each(0, 9)) fails e
    and e.message.contains("line 4.")
    and e.message.contains(reason)
}

test "an empty cell before a number makes a line bad, even the first" {
  bad = each(
    "24\t\t5",
    "24\t \t5",
    "\t18\t5",
    "24\t18\t\t5",
    " \t24 18",
    "24\t\u{a0}\t5",
    "\t\t5",
    "24\t\t5\t\t\r",
  )
  (before, number) = each(("", 1), ("{three_lines}\n", 4))
  expect read("{before}{bad}\nworse", each(0, 9)) fails e
    and e.message
      == "Nothing was added, because of line {number}. It has an empty cell before a number."
}

test "empty cells after the last number are ignored, and so are spaces around a number" {
  expect read(ragged_lines, 2) == [line(24, 18, 1), line(20, 16, 2)]
  expect read(" 24 \t 18 \t \t ", 1) == [line(24, 18, 1)]
}

test "a row of five cells is read just if its two or three numbers come first" {
  cells = List.filled_by(5, _ => each("", " ", "24"))
  numbers = cells.count(cell => cell == "24")
  text = "20 16\n{cells.join("\t")}"
  if cells[..numbers].any(cell => cell != "24") {
    expect read(text, 2) fails e and e.message.contains("line 2. It has an empty cell")
  } else {
    match numbers {
      0 => expect read(text, 2) == [line(20, 16)]
      2 => expect read(text, 2) == [line(20, 16), line(24, 24, 1)]
      3 => expect read(text, 2) == [line(20, 16), line(24, 24, 24)]
      else => expect read(text, 2) fails e and e.message.contains("line 2. Give a width")
    }
  }
}

test "if they don't all fit, the first that doesn't is named" {
  expect read("{three_lines}\n20 16", 1) fails e
    and e.message.contains("line 3. It doesn't fit.")
    and e.message.contains("room for 1 more")
}

data Typed { line: Line, has_comma: Bool, has_tabs: Bool, follows_blank: Bool, says_one: Bool }

test "any lines read back as they were typed" (first: Typed, others: List<Typed>) {
  all = [first] + others
  var text = ""
  for typed in all {
    Line { width, height, count } = typed.line
    ending = if count > 1 or typed.says_one { " {count}" } else { "" }
    var written = "{width} {height}{ending}\n"
    if typed.has_comma { written = written.replace(".", ",") }
    if typed.has_tabs { written = written.replace(" ", "\t") }
    text.add(if typed.follows_blank { "\n{written}" } else { written })
  }

  expect read(text, all.size) == all.map(typed => typed.line)
  expect read(text, all.size - 1) fails e and e.message.contains("doesn't fit")
}
