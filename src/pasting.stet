// Reads the lines that a member has pasted.
import calls
import unicode
import ../share/lot { Count, Line, max_lines }
import ../share/measures { Centimeters, Height, Meters, Width }

// Gives all of the lines, or else refuses the whole text. `room` is how many more the lot can take.
pub fn read(text: Str, room: Size) -> List<Line> {
  claim if succeeds { 1 <= result.size <= room }

  var lines = List<Line>(), first_left_over: Int? = none
  for i, typed in text.lines() {
    if typed.is_blank() { continue }
    line = read_line(typed, i + 1)
    if lines.size < room {
      lines.push(line)
    } else if first_left_over is none {
      first_left_over = i + 1
    }
  }

  if first_left_over is some(number) {
    fail refusal(
      number,
      "It doesn't fit. A lot can have {max_lines.with_commas()} lines, and this one has room for {room.with_commas()} more.",
    )
  }

  if lines.is_empty() {
    fail calls.invalid("Paste at least one line.", field: "text")
  }

  lines
}

fn read_line(typed: Str, number: Int) -> Line {
  if has_empty_cell(typed) {
    fail refusal(number, "It has an empty cell before a number.")
  }

  words = unicode.words(typed)
  if words.size is not 2 | 3 {
    fail refusal(number, "Give a width, a height and perhaps a count, parted by tabs or spaces.")
  }

  width = width_in(words[0])
    else fail refusal(number, "Enter a width from 6 to 152 cm, with at most one decimal.")
  height = height_in(words[1])
    else fail refusal(number, "Enter a height from 3 to 60 m, with at most one decimal.")
  count =
    count_in(words.get(2) else "1") else fail refusal(number, "Enter a whole count from 1 to 999.")
  Line { width, height, count }
}

// Tabs part the cells. Those after the last that's filled don't count.
fn has_empty_cell(typed: Str) -> Bool {
  var follows_empty = false
  for cell in typed.split('\t') {
    if cell.is_blank() { follows_empty = true } else if follows_empty { return true }
  }

  false
}

fn width_in(word: Str) -> Width? { Width.of(try Centimeters.read(word.replace(",", "."))) }
fn height_in(word: Str) -> Height? { Height.of(try Meters.read(word.replace(",", "."))) }

// This takes only digits, so that "1,000" isn't read as 1.
fn count_in(word: Str) -> Count? { Count.of(try word.parse_digits(10)) }

fn refusal(number: Int, reason: Str) -> calls.CallError {
  calls.invalid("Nothing was added, because of line {number}. {reason}", field: "text")
}
