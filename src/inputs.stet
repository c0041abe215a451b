// Reads the commentary, the texts and the abbreviation list.
import io
import ./abbreviations
import ./commentary { Commentary }
import ./library { Library }
import ./words

pub data Inputs { commentary: Path, texts: List<Path>, abbreviations: Path }

// Why the program can't go on, in words for whoever ran it.
pub data Failure { message: LogLine }

pub fn Inputs.load(self) -> Commentary {
  var texts = Library.new()
  for path in @texts {
    texts.add_texts(io.read_text(path)) catch library.BadLine(bad) {
      fail Failure { message: "{path.display()}, line {bad.line}: {bad.problem.message}" }
    }
  }

  names = abbreviations.parse(
    io.read_text(@abbreviations),
    texts,
  ) catch abbreviations.BadLine(bad) {
    fail Failure {
      message: "{@abbreviations.display()}, line {bad.line}: expected a line such as Jo. = John, Joel",
    }
  }

  work = Commentary.new(io.read_text(@commentary), texts, names)
  if words.first_from(work.text, 0) is none {
    fail Failure { message: "found no citations, and no words to mark, in {@commentary.display()}" }
  }

  work
}
