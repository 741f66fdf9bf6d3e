// Tries every short gap between two words, against a plain rule for which ones split a name.
import ../document
import ../helpers { noted_columns, tables_of }

// Such a gap is spaces with at most one line break, which a quotation's marks may follow. It has
// asterisks only at either end.
fn could_be_one_space(gap: Str) -> Bool {
  blank = gap.trim_chars("*").replace("\r\n", "\n")
  (before, after) = blank.replace(" ", "").cut('\n')
  not blank.is_empty() and before == "" and (after else "").trim_chars(">") == ""
}

test "of all the gaps between two words, just those that could be one space hold them back" {
  tables = tables_of(["한빛,누리", "회관,센터", "한빛 회관,누리홀"])
  pieces = ["", " ", "*", "\n", "\r", "-", "\t", ">"]
  start = "{each(pieces)}{each(pieces)}"
  for third in pieces {
    for fourth in pieces {
      for fifth in pieces {
        gap = "{start}{third}{fourth}{fifth}"
        if gap is "" | " " { continue }  // These make a longer word, and the name itself.
        revision = document.revise("한빛{gap}회관은", tables)
        is_split = could_be_one_space(gap)
        expect revision.text == if is_split { "한빛{gap}회관은" } else { "누리{gap}센터는" }
        expect noted_columns(revision) == if is_split { [1] } else { [] }
      }
    }
  }
}
