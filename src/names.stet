// The table of renamings.
import ./hangul { Ending }
import ./lexicon { Lexicon }
import ./line { spelling }
import ./particles { Written }
import ./readings { Readings }
import ./sheet

// `ending` is none if the name's reading is unknown.
pub data Name { text: Text, ending: Ending? }

// Whether this form could be right after the name. Either could, if its reading is unknown.
pub spec fn Name.may_take(self, written: Written) -> Bool {
  if @ending is some(ending) { written.form == written.particle.form_after(ending) } else { true }
}

pub data Renaming { from: Name, to: Name }

// A name that's renamed to itself is listed only to protect it from shorter names.
pub fn Renaming.keeps_name(self) -> Bool { @from.text == @to.text }

// Each renaming, by the spelling of its old name.
pub type Names = Lexicon<Renaming>

pub fn parse(text: Str, readings: Readings) -> Names {
  var names = Lexicon<Renaming>()
  for row in sheet.rows(text, ["old", "new"]) {
    if row.cells.any(cell => cell.is_empty()) { fail row.mistake("a name is missing") }
    renaming = Renaming { from: old_name(row.cells[0], readings), to: name(row.cells[1], readings) }
    key = spelling(renaming.from.text)
    if names.entries.get(key) is some(earlier) and earlier.to != renaming.to {
      fail row.mistake("\"{earlier.from.text}\" is already renamed to \"{earlier.to.text}\"")
    }

    names.put(key, renaming)
  }

  protect_new_names(edit names, contains_as_written)
  names
}

// If 회관 becomes 새 회관, a document that already says 새 회관 mustn't come to say 새 새 회관. So
// a new name that contains its old one is renamed to itself, unless it has a row of its own.
// `parse` looks for the old name as it's written, and `Tables.for_any_spacing` for its variants.
pub fn protect_new_names(edit names: Names, contains: fn([Char], [Char]) -> Bool) {
  var protected = List<(List<Char>, Name)>()
  for old_key, renaming in names.entries {
    new_key = spelling(renaming.to.text)
    if contains(new_key, old_key) { protected.push((new_key, renaming.to)) }
  }

  for (key, new_name) in take protected {
    if not names.entries.has(key) { names.put(key, Renaming { from: new_name, to: new_name }) }
  }
}

fn contains_as_written(text: [Char], sought: [Char]) -> Bool {
  Text.from_chars(text).contains(Text.from_chars(sought))
}

fn name(text: Str, readings: Readings) -> Name { Name { text, ending: readings.ending_of(text) } }

// Some writers make a particle after 한빛(주) agree with 한빛, and some with 주.
fn old_name(text: Str, readings: Readings) -> Name {
  may_end_either_way = (text.ends_with(")") or text.ends_with("）")) and not readings.covers(text)
  if may_end_either_way { Name { text, ending: none } } else { name(text, readings) }
}
