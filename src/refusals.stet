// Errors that name the pieces at fault, and the JSON that every error is sent as.
import error
import json { Json }
import server/http
import ./definitions { Name }

pub fn broken_references(names: [Name]) -> error.Error {
  conflict(names, "broken_reference", "these use a piece that's missing or of the wrong kind")
}

pub fn shapes_differ(names: [Name]) -> error.Error {
  conflict(names, "shape_differs", "these names belong to pieces of another kind or type")
}

// A 409. The names go to the caller, and not to the log.
pub fn conflict(names: [Name], code: error.Sentence, take reason: error.Sentence) -> error.Error {
  failure = error.conflict(reason, code)
  pieces = names.sorted().map(name => (Text("piece"), Text(name)))
  error.with_sentence(failure, "These pieces are at fault.", pieces)
}

data Refusal is Json { error: Text, code: Text, pieces: List<Text> }

pub fn respond(request: http.Request, failure: error.Error) -> http.Response {
  (_, values) = failure.sentence() else return http.json_errors(request, failure)
  refusal = Refusal {
    error: failure.public_message(),
    code: failure.client_code(),
    pieces: values.map(((_, name)) => name),
  }

  http.json(failure.status, json.encode(refusal))
}
