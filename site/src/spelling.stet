// Respells the numbers that people type or paste, so that they read alike in any browser. Text that
// isn't such a number never becomes one, so "4 5" isn't taken for 45.
import unicode

// Spreadsheets put a no-break or a thin space between thousands.
const other_spaces: List<Text> = ["\u{a0}", "\u{202f}", "\u{2009}"]

// A whole number has no decimals, so a comma in it is between thousands, as the page writes them.
pub fn plain_whole(typed: Str) -> Text { ungrouped(ungrouped(tidied(typed), " "), ",") }

pub fn plain_decimal(typed: Str) -> Text {
  text = tidied(typed).replace(",", ".")
  (whole, some(decimals)) = text.cut('.') else return ungrouped(text, " ")
  "{ungrouped(whole, " ")}.{decimals}"
}

fn tidied(typed: Str) -> Text {
  var text = Text(unicode.trim(typed))
  for space in other_spaces { text = text.replace(space, " ") }

  text
}

// Takes out the marks, if they're all between thousands.
fn ungrouped(text: Str, mark: Str) -> Text {
  groups = text.split_text(mark).list()
  is_grouped = 1 <= groups[0].size <= 3
    and not text.starts_with("0")
    and groups[1..].all(group => group.size == 3)
  if is_grouped { groups.join("") } else { Text(text) }
}
