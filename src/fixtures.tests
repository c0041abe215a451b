// The sample library, for other modules' tests.
import ./abbreviations { Abbreviations }
import ./library { Library }

pub const sample_texts: Str = embed "../sample/texts.txt"
pub const sample_list: Str = embed "../sample/abbreviations.txt"

pub fn sample_library() -> Library {
  var sample = Library.new()
  sample.add_texts(sample_texts)
  sample
}

pub fn sample_names() -> Abbreviations { abbreviations.parse(sample_list, sample_library()) }
