// Helpers that find things on the page, and read back what it says.
import test_tabs { BrowserTab, becomes_true, css }
import ../rules/land { Crevice }

// A crevice's row in the notebook, or a part of it.
pub fn row(crevice: Crevice, part: Str = "") -> Text { css("#row-{crevice.name} {part}".trim()) }

// This insists on the commas that the page writes.
pub fn number_in(figure: Str) -> Int {
  number = figure.replace(",", "").to_int() else panic("{figure} isn't a number")
  expect figure == number.with_commas()
  number
}

pub data Headcount { asleep: Int = 0, awake: Int = 0, eggs_laid: Int = 0, dried_out: Int = 0 }

pub fn Headcount.living(self) -> Int { @asleep + @awake }

// The notebook's four figures for the whole colony.
pub fn headcount(tab: BrowserTab) -> Headcount {
  [asleep, awake, eggs_laid, dried_out] =
    tab.texts(css(".numbers dd")).map(one => number_in(one)) else panic("there should be four")
  Headcount { asleep, awake, eggs_laid, dried_out }
}

// The open sheet's last wet spell, in seconds. This insists on the whole sentence.
pub fn last_spell(tab: BrowserTab) -> F64 {
  sentence = tab.texts(css(".spell")).join("")
  words = sentence.words().list()
  seconds = words[words.size - 2].to_float() else panic("no wet spell has finished")
  expect sentence == "The last wet spell at its middle lasted {seconds.to_fixed(1)} s."
  seconds
}

// The open sheet's three lines.
pub fn sheet_lines(tab: BrowserTab) -> List<Text> { tab.texts(css(".lines tbody tr")) }

// The toolbar's buttons that are chosen.
pub fn chosen_buttons(tab: BrowserTab) -> List<Text> {
  tab.texts(css(".toolbar [aria-pressed=true]"))
}

pub fn chosen_habit(tab: BrowserTab) -> Text {
  tab.texts(css(".habits [aria-pressed=true]")).join(" and ")
}

// The name on the card, if there is one.
pub fn followed_bear(tab: BrowserTab) -> Text? { tab.texts(css(".portrait h2")).first() }

// The crevices whose names have given way to the magnifier.
pub fn covered_names(tab: BrowserTab) -> List<Text> { tab.texts(css(".covered")) }

// The moss's time, such as "1:40".
pub fn clock(tab: BrowserTab) -> Text {
  tab.texts(css("footer span")).join("").strip_suffix(" under the glass")
    else panic("there's no clock")
}

// Waits until the moss's clock reads this, which it has to do `within` that much of the viewer's.
pub fn wait_for_clock(tab: BrowserTab, time: Str, within: Duration) {
  expect becomes_true(within, () => clock(tab) == time)
}
