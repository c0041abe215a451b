// Tells a spaced chapter and verse, such as "2: 1", from prose, such as "1:3, 4: 2 things follow".
//
// A colon or any other separator is always given by its own position, and not by its number's.
part of numbering

// Which separator has a space after it: none, that of "2: 1" or "2 : 1", or that of "2. 1".
pub type Spacing = tight | colon | stop

fn Reader.spacing_at(self, separator: Size) -> Spacing {
  is_spaced = @number(separator + 1) is not none and @words[separator + 1].gap is not :nothing
  if not is_spaced { return :tight }

  match @words[separator].key {
    ":" => :colon
    "." if @words[separator - 1].kind is :number => :stop
    else => :tight
  }
}

fn Reader.is_spaced_as(self, separator: Size, spacing: Spacing) -> Bool {
  spacing is not :tight and @spacing_at(separator) == spacing
}

// Whether this may part a chapter from its verse. Only a colon may have a space on both sides.
fn Reader.is_separator(self, separator: Size) -> Bool {
  is_one_of(@words, separator, [":", ".", ","])
    and (@words[separator].gap is :nothing or @is_spaced_as(separator, :colon))
}

// That of "3:16".
pub fn Reader.is_tight_colon(self, separator: Size) -> Bool {
  is_one_of(@words, separator, [":"]) and @words.get(separator + 1)?.gap == :nothing
}

// That of "3 : 16".
pub fn Reader.is_wide_colon(self, separator: Size) -> Bool {
  @is_spaced_as(separator, :colon) and @words[separator].gap is not :nothing
}

// Whether a colon makes the number before it a chapter, though no known name says so. With a space
// only after it, as in "verse 3: 16 men", the numbers have to go on as a list or a range.
pub fn Reader.is_chapter_colon(self, separator: Size) -> Bool {
  if not @is_spaced_as(separator, :colon) { return @is_tight_colon(separator) }
  @is_wide_colon(separator) or (@number(separator + 1) is some((_, end)) and @goes_on(end))
}

// Whether a list or a range goes on from a number that ends here.
fn Reader.goes_on(self, end: Size) -> Bool {
  if is_one_of(@words, end, onward_words) { return true }

  // "5,000" isn't a list.
  next = skip(@words, end + 1, "and")
  @number(next) is not none
    and (@is_range_sign(end)
      or (is_one_of(@words, end, list_joiners) and @words[next].gap is not :nothing))
}
