// Tells which characters are quotes and brackets.
import unicode

// A closing quote, bracket or mark of emphasis. These aren't spoken, so a particle looks past them.
pub fn is_closer(char: Char) -> Bool {
  unicode.category(char) is :close_punctuation | :final_punctuation
    or char is '>' | '＞' | '≫'
    or is_two_way_mark(char)
}

pub fn is_opener(char: Char) -> Bool {
  unicode.category(char) is :open_punctuation | :initial_punctuation
    or char is '<' | '＜' | '≪'
    or is_two_way_mark(char)
}

fn is_two_way_mark(char: Char) -> Bool { char is '"' | '\'' | '\u{ff02}' | '＇' | '*' | '`' }
