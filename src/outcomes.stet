// What may be decided about a name: to rename it, or to report something.
import ./line { Span }

pub data Edit { span: Span, from: Text, to: Text }

// What comes of one occurrence of a name.
pub type Outcome =
  | renamed(name: Edit, particle: Edit?)
  | unknown_reading(name: Text, particle: Text)
  | inside_word(name: Text, word: Text)
  | ambiguous(variant: Text, names: List<Text>)
  | variant(name: Text)
  | split(name: Text)
  | in_address(name: Text)
  | cited(name: Text)
  | unlisted_ending(word: Text)
  | doubtful_particle(form: Text)

// `at` is a position in the line.
pub data Decision { at: Size, outcome: Outcome }

pub spec fn are_in_order(decisions: [Decision]) -> Bool {
  every later in 1..decisions.size { decisions[later - 1].at <= decisions[later].at }
}
