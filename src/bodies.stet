// The library refuses a field that it doesn't know only when it reads a JSON body into a record.
// These do the same for the other routes that change an exercise.
import json { Json }
import multipart
import url
import server/http { Request }
import ./input { unknown_field }

data NoFields is Json {}

// A handler takes this if it has no use for a body. It accepts none, or `{}`.
pub type NoBody {}

pub NoBody is http.Input {
  source = :body
  fn read(request: Request, _name: Str) -> NoBody {
    sent = request.any_sent()
    if not sent.body().is_empty() { _ = sent.read<NoFields>() }
    NoBody {}
  }
}

// Fails if the body has any field but this one. As in server/account, it's a JSON object or a form.
pub fn allow_only(request: Request, field: Str) {
  for name in field_names(request) {
    if name != field { fail unknown_field(name) }
  }
}

fn field_names(request: Request) -> List<Text> {
  sent = request.any_sent()
  body = sent.body().trim()
  if body.is_empty() { return [] }
  if body.starts_with("\{") {
    return sent.json().root().entries().map(member => copy member.name)
  }

  if request.media_type() == "multipart/form-data" {
    form = sent.read<multipart.Form>()
    return form.fields.all.map(((name, _)) => copy name)
      + form.files.map(file => copy file.header.field_name)
  }

  url.parse_query(body.utf8_lossy()).map(param => copy param.name)
}
