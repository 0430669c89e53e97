// The file that carries problems to an editor or to another computer. It holds only what was
// typed, so whoever opens it gets a fresh check, and can't be sent a false verdict.
import json { Json }
import ./problem { Problem }

data Submission { problems: List<Problem> }

Submission is Json

pub fn write(problems: [Problem]) -> Text { json.encode(Submission { problems }) }

// Returns none if the file is damaged, or is some other kind of file.
pub fn parse(text: Str) -> List<Problem>? {
  problems = (try json.try_decode<Submission>(text)).problems
  if problems.all(it => it.has_usable_ids()) { problems } else { none }
}
