// Words the findings for the person who runs the command.
import printf
import ./changes
import ./document { Finding }
import ./outcomes { Edit, Outcome }

// A line for each finding, in the form that editors can jump to.
pub fn lines(document_name: Str, findings: [Finding]) -> List<Text> {
  findings.map(finding => {
    place = "{document_name}:{finding.line}:{finding.column}"
    printf.replace_control_chars("{place}: {describe(finding.outcome)}")
  })
}

fn describe(outcome: Outcome) -> Text {
  match outcome {
    :renamed(name, none) => describe_edit(name)
    :renamed(name, some(particle)) => "{describe_edit(name)}, {describe_edit(particle)}"
    :unknown_reading(name, particle) =>
      "unknown reading: the form of {particle} depends on how \"{name}\" is read"
    :inside_word(name, word) => "note: \"{name}\" isn't renamed inside \"{word}\""
    :ambiguous(variant, names) => {
      choices = names.map(name => "\"{name}\"").join(" or ")
      "note: \"{variant}\" is ambiguous, and is left as it is: it could be {choices}"
    }
    :variant(name) =>
      "note: \"{name}\" is spaced differently here, and --any-spacing would rename it"
    :split(name) => "note: \"{name}\" may be split here, and is left as it is"
    :in_address(name) => "note: \"{name}\" isn't renamed in an address"
    :cited(name) => "note: \"{name}\" is cited as a former name, and is left as it is"
    :unlisted_ending(word) => "note: \"{word}\" isn't in the particle table, and is left as it is"
    :doubtful_particle(form) => "note: check \"{form}\", as the mark before it may be read aloud"
  }
}

fn describe_edit(change: Edit) -> Text { "{change.from} → {change.to}" }
