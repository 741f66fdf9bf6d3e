// Finds the listed names in a line, and tells those that stand alone from parts of longer words.
import ./line { Line, Span }
import ./names { Names, Renaming }
import ./overlaps
import ./particles { Particles }
import ./splits { Phrases, Split }
import ./variants { Variants, differs_only_in_spaces }

// Whether a variant counts as its listed name, as it does with --any-spacing. Without that option,
// the tables that it would give are kept, to tell where to suggest it.
pub type Spacing = any_spacing | exact(with_option: Box<Tables>)

pub type Tables {
  pub readonly names: Names,
  pub readonly particles: Particles,
  pub readonly phrases: Phrases,
  pub readonly variants: Variants,
  pub readonly spacing: Spacing,
}
  claim @variants.rows == @names.entries

pub fn Tables.new(take listed: Names, take endings: Particles) -> Tables {
  claim result.names.entries == listed.entries and result.variants.particles == endings
  claim result.spacing is :exact(with_option)
    and with_option.value == Tables.for_any_spacing(listed, endings)

  with_option = Box.of(Tables.for_any_spacing(listed, endings))
  Tables.indexed(listed, endings, :exact(with_option))
}

pub fn Tables.for_any_spacing(take listed: Names, take endings: Particles) -> Tables {
  claim result.variants.particles == endings
  claim result.spacing is :any_spacing

  of_old_names = Variants(listed.entries, endings)
  names.protect_new_names(edit listed, (text, name) => of_old_names.occurs_in(text, name))
  Tables.indexed(listed, endings, :any_spacing)
}

fn Tables.indexed(take listed: Names, take endings: Particles, take spacing: Spacing) -> Tables {
  phrases = Phrases(listed)
  variants = Variants(listed.entries, endings)
  Tables { names: listed, particles: endings, phrases, variants, spacing }
}

pub fn Tables.variants_are_names(self) -> Bool { @spacing is :any_spacing }

// Cuts a text into the same pieces with the option or without it, to tell what it would do in each.
pub fn Tables.lines_of(self, text: Str) -> List<Str> {
  claim result.flat_map(source => source.bytes) == text.bytes

  match @spacing {
    :any_spacing => @phrases.lines_of(text)
    :exact(with_option) => with_option.phrases.lines_of(text)
  }
}

// Every place where a name is spelled, even inside a word or another name.
pub fn Tables.occurrences(self, line: Line) -> List<Span> {
  claim every span in result { @is_listed(line, span) }
  claim every span: Span {
    if @is_listed(line, span) { result.has(span) }
  }

  var spans = List<Span>()
  for start in 0..line.chars.size {
    invariant every span: Span {
      if span.start < start and @is_listed_as_written(line, span) { spans.has(span) }
    }

    spans.append(@names.ends_from(line.chars, start).map(end => Span { start, end }))
  }

  if @variants_are_names() { spans.append(@variants.occurrences(line.chars)) }
  spans
}

// The occurrences that are taken to be names, in the order of the line. Not all are renamed: a
// mention may be protected or cited, be in an address, or be held back by a longer name or variant.
pub fn Tables.mentions(self, line: Line, occurrences: [Span]) -> List<Span> {
  // No word is cut, except just before a particle from the table.
  claim every span in result {
    occurrences.has(span)
      and not line.splits_word(span.start)
      and (not line.splits_word(span.end)
        or @particles.written_at(line, span.end).size > 0
        or @particles.has_both_forms_at(line, span.end))
  }

  claim every span in result { @stands_alone(line, span) }
  claim overlaps.are_apart(result) and overlaps.are_in_order(result)
  claim every span in occurrences {
    if @stands_alone(line, span) { result.has(span) or overlaps.gives_way(span, result) }
  }

  overlaps.keep_longest(occurrences.filter(span => @stands_alone(line, span)))
}

pub fn Tables.stands_alone(self, line: Line, span: Span) -> Bool {
  claim result
    == (not line.splits_word(span.start)
      and @ends_its_word(line, span)
      and not @is_ambiguous(line, span))

  // A name is never taken from a longer word, unless the table has all the rest of that word.
  claim if result and line.splits_word(span.end) {
    any end in span.end + 1..line.chars.size + 1 {
      @particles.attaches(line, span.end, end) or @particles.offers_both(line, span.end, end)
    }
  }

  if line.splits_word(span.start) or @is_ambiguous(line, span) { return false }
  if not line.splits_word(span.end) or @particles.has_both_forms_at(line, span.end) { return true }

  // A syllable that doesn't agree with the name isn't its particle: 한빛로 is a street, since
  // "to 한빛" would be 한빛으로.
  attached = @particles.written_at(line, span.end)
  ending = @renaming_at(line, span).from.ending else return attached.size > 0
  attached.any(written => written.agrees_with(ending))
}

// The names and the variants that are split. A stretch that's a name just as it stands is neither,
// and one that's a variant just as it stands is no split variant.
pub fn Tables.splits(self, line: Line) -> List<Split> {
  claim every split in result { not @is_listed(line, split.span) }

  var found = @phrases.splits(line, @particles)
  found.retain(split => {
    text = line.chars[split.span.start..split.span.end]
    not @names.entries.has(text)
      and not ((@variants_are_names() or split.is_variant) and @variants.is_variant(text))
  })

  found
}

pub fn Tables.is_name(self, split: Split) -> Bool { @variants_are_names() or not split.is_variant }

pub fn Tables.renaming_at(self, line: Line, span: Span) -> read Renaming {
  spec written = line.chars[span.start..span.end]

  claim any name, row in @names.entries { differs_only_in_spaces(written, name) and row == result }
  claim if @names.entries.get(written) is some(own) {
    result == own
  } else {
    @variants.is_row_for(written, result)
  }

  text = line.chars[span.start..span.end]
  @names.entries.get(text) else @variants.row_for(text)
}

// The name as it's shown in the list of changes: as the table has it, unless it's a variant.
pub fn Tables.name_at(self, line: Line, span: Span) -> Text {
  text = line.chars[span.start..span.end]
  if @names.entries.get(text) is some(own) { own.from.text } else { Text.from_chars(text) }
}

pub fn Tables.is_ambiguous(self, line: Line, span: Span) -> Bool {
  @variants_are_names() and @variants.is_ambiguous(line.chars[span.start..span.end])
}

// With --any-spacing, a variant counts as listed.
pub spec fn Tables.is_listed(self, line: Line, span: Span) -> Bool {
  @is_listed_as_written(line, span)
    or (@spacing is :any_spacing and @variants.is_at(line.chars, span))
}

pub spec fn Tables.is_listed_as_written(self, line: Line, span: Span) -> Bool {
  span.start < span.end <= line.chars.size and @names.entries.has(line.chars[span.start..span.end])
}

// Whether nothing is joined to the end of a name but a particle that could be its own.
spec fn Tables.ends_its_word(self, line: Line, span: Span) -> Bool {
  not line.splits_word(span.end)
    or @particles.has_both_forms_at(line, span.end)
    or any written in @particles.written_at(line, span.end) {
      @renaming_at(line, span).from.may_take(written)
    }
}

// Whether this is a listed name, and not one that's only listed to protect it.
pub spec fn Tables.has_new_name(self, line: Line, span: Span) -> Bool {
  @is_listed(line, span) and @renaming_at(line, span).from.text != @renaming_at(line, span).to.text
}
