// The file that carries problems to an editor or to another computer. It holds only what was
// typed, so whoever opens it gets a fresh check, and can't be sent a false verdict.
import json { Json }
import ./problem { Problem }

data Submission { problems: List<Problem> }

Submission is Json

pub fn write(problems: [Problem], own_name: Str) -> Text {
  json.encode(Submission { problems: with_authors(problems, own_name) })
}

// Returns none if the file is damaged, or is some other kind of file.
pub fn parse(text: Str) -> List<Problem>? {
  // Each has an author, so none can take the name of whoever imports it.
  claim if result is some(found) {
    every problem in found { not problem.author.is_blank() }
  }

  problems = (try json.try_decode<Submission>(text)).problems
  if problems.all(it => it.has_usable_ids()) { with_authors(problems, "Unknown") } else { none }
}

fn with_authors(problems: [Problem], name: Str) -> List<Problem> {
  problems.map(problem => Problem { ..problem, author: problem.author_or(name) })
}
