// Tells a spaced chapter and verse, such as "2: 1", from prose, such as "1:3, 4: 2 things follow".
part of numbering

// Which separator has a space after it: none, that of "2: 1" or "2 : 1", or that of "2. 1".
pub type Spacing = tight | colon | stop

fn Reader.spacing_at(self, separator: Size) -> Spacing {
  is_spaced = @number(separator + 1) is not none and @words[separator + 1].gap is not :nothing
  if not is_spaced { return :tight }

  match @words[separator].key {
    ":" => :colon
    "." if @words[separator - 1].kind is :number => :stop
    else => :tight
  }
}

fn Reader.is_spaced_as(self, separator: Size, spacing: Spacing) -> Bool {
  spacing is not :tight and @spacing_at(separator) == spacing
}

// Whether this may part a chapter from its verse. Only a colon may have a space on both sides.
fn Reader.is_separator(self, at: Size) -> Bool {
  is_one_of(@words, at, [":", ".", ","])
    and (@words[at].gap is :nothing or @is_spaced_as(at, :colon))
}

pub fn Reader.has_tight_colon(self, at: Size) -> Bool {
  is_one_of(@words, at + 1, [":"]) and @words.get(at + 2)?.gap == :nothing
}

pub fn Reader.has_wide_colon(self, at: Size) -> Bool {
  @is_spaced_as(at + 1, :colon) and @words[at + 1].gap is not :nothing
}

// Whether a colon makes this a chapter, though no known name says so. With a space only after it,
// as in "verse 3: 16 men", the numbers have to go on as a list or a range.
pub fn Reader.has_colon(self, at: Size) -> Bool {
  if not @is_spaced_as(at + 1, :colon) { return @has_tight_colon(at) }
  @has_wide_colon(at) or (@number(at + 2) is some((_, end)) and @goes_on(end))
}

fn Reader.goes_on(self, end: Size) -> Bool {
  if is_one_of(@words, end, onward_words) { return true }

  // "5,000" isn't a list.
  next = skip(@words, end + 1, "and")
  @number(next) is not none
    and (@is_range_mark(end)
      or (is_one_of(@words, end, list_joiners) and @words[next].gap is not :nothing))
}
