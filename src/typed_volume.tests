// How a tree's volume is read, whatever the device's language is.
import test_tabs { BrowserTab, css }
import server/scenarios { TestClient, wait }
import ../share/measures { CubicMeters, Volume }
import ./helpers { accept, enter, fill_in, forester, joined, open_in, play, remeasure, status_of }
import ./tree_lists

with scenarios, test_tabs

const languages: List<Text> = ["en", "fr", "de", "es", "sv"]
const field = "Measured volume (m³)"

fn saved_volumes(grower: TestClient) -> List<Volume> {
  grower.send(Server.tree_lists.mine()).map(row => row.details.volume).reversed()
}

fn send(tab: BrowserTab, volume: Str) {
  fill_in(tab, "40", "20", volume)
  tab.click("Send to the forester")
  wait(1s)
}

test "a point or a comma marks a new tree's decimals on any device" {
  language = each(languages)
  play(() => {
    (ann, tab) = (joined("ann"), open_in(language, "/trees/new"))
    for typed in ["1,255", "1.255", "0,425", "100,000"] { send(tab, typed) }
    expect saved_volumes(ann) == [1.255, 1.255, 0.425, 100]

    for (typed, message) in [
      ("100,001", "Enter a volume from 0.001 to 100 m³."),
      ("1,2555", "Enter a plain number such as 0.500, with at most 3 decimal places."),
      ("1.255,5", "Enter a plain number such as 0.500, with at most 3 decimal places."),
    ] {
      send(tab, typed)
      expect tab.texts(css(".field-error")) == [message] and tab.value(field) == typed
    }

    expect saved_volumes(ann).size == 4
  })
}

test "a point or a comma marks an edited tree's decimals on any device" {
  (language, typed) = (each(languages), each("1,255", "1.255"))
  play(() => {
    ann = joined("ann")
    tab = open_in(language, "/trees/{enter(ann, 40, 20, 1.25)}")
    tab.click("Edit")
    for _ in 0..2 { tab.type(field, typed) }
    tab.press("enter")
    expect saved_volumes(ann) == [1.255]
  })
}

test "a volume with a comma can be typed key by key, is warned of, and outlasts a reload" {
  play(() => {
    (ann, tab) = (joined("ann"), open_in("de", "/trees/new"))
    fill_in(tab, "40", "20", "")
    for key in ["2", ",", "5", "5", "left", "left", "2"] { tab.press(key) }
    expect tab.value(field) == "2,255" and tab.has_text(css(".shape"), "is 90% of")
    tab.reload()
    expect tab.value(field) == "2,255"
    tab.click("Send to the forester")
    expect saved_volumes(ann) == [2.255] and tab.value(field) == ""

    send(tab, "")
    expect tab.texts(css(".field-error")) == ["This is required."]
  })
}

test "a volume that's typed again with a comma isn't an edit" {
  play(() => {
    ann = joined("ann")
    id = enter(ann, 40, 20, 1.25)
    accept(forester(), id)
    tab = open_in("de", "/trees/{id}")
    tab.click("Edit")
    tab.type(field, "1,250")
    tab.click("Save")
    expect tab.count(css("form")) == 0 and status_of(ann, id) == :accepted
  })
}

test "a volume with a comma is kept through a question about another device's edit" {
  play(() => {
    ann = joined("ann")
    id = enter(ann, 40, 20, 1.25)
    tab = open_in("de", "/trees/{id}")
    tab.click("Edit")
    tab.type(field, "1,255")
    remeasure(ann, id, 1.3)
    wait(5s)
    tab.click("Save")
    expect tab.has_text(css("body"), "while you were editing") and saved_volumes(ann) == [1.3]
    tab.click(css("button", text: "Keep mine"))
    tab.click("Save")
    expect saved_volumes(ann) == [1.255]
  })
}

// ## Any volume

type Liters = Int where 1 <= it <= 100_000

table Digits | zero: Int {
  western    | 0x30
  full_width | 0xff10
  arabic     | 0x660
}

table Mark         | text: Str {
  point            | "."
  comma            | ","
  full_width_point | "．"
  full_width_comma | "，"
  arabic           | "٫"
}

type Language = Int where 0 <= it <= 4

fn spelled(number: Str, digits: Digits) -> Text {
  var text = ""
  for digit in number.bytes {
    text.push_char(Char.of(digits.zero + Int(digit - '0')) else panic("that's a digit"))
  }

  text
}

test "any volume is saved as it's written with one mark, and refused with two" (
  liters: Liters,
  digits: Digits,
  mark: Mark,
  second_mark: Mark,
  language: Language,
) {
  set_time_limit(5m)
  (whole, decimals) =
    (spelled("{liters / 1000}", digits), spelled((liters % 1000).zero_pad(3), digits))
  typed = "{whole}{mark.text}{decimals}"
  play(() => {
    (ann, tab) = (joined("ann"), open_in(languages[language], "/trees/new"))
    send(tab, "{typed}{second_mark.text}0")
    expect tab.count(css(".field-error")) == 1
    send(tab, typed)
    expect saved_volumes(ann) == [CubicMeters.units(liters)]
  })
}
