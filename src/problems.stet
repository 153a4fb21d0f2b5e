// Why a change was refused, in a form that a client can act on.
import error
import json { Json }
import server/http { Request, Response }

pub type Fault =
  | unknown_field
  | invalid_value
  | missing_value
  | value_taken
  | unknown_link
  | missing_record
  | wrong_type
  | too_few_targets
  | too_many_targets
  | too_many_sources
  | blocks
  | needed_for_restore
  | needed_by_handover

// `other` is the record that `record` points at, the one that holds its value, or the heir that its
// restore is waiting for.
pub data Problem {
  problem: Fault,
  record: Text,
  field: Text? = none,
  link: Text? = none,
  other: Text? = none,
  trash_entry: Text? = none,  // the one that holds a missing record, or needs this record or link
}

pub Problem is Json

// A reply lists no more than this, so a search for problems may stop here.
pub const max_listed = 100

pub table Refusal    | status: u16 | message: Str {
  invalid_record     | 422         | "The record doesn't fit the definitions."
  records_do_not_fit | 409         | "Some records don't fit the new definition."
  blocked            | 409         | "Some links block this deletion."
  cannot_hand_over   | 409         | "The links wouldn't fit the definitions after this handover."
  cannot_restore     | 409         | "The group can't be put back as it was."
  cannot_purge       | 409         | "Another entry in the trash can't be restored without this one."
}

data Body is Json { error: Text, message: Text, problems: List<Problem> }

const attachment_name = "refusal"

pub fn Refusal.because(self, problems: [Problem]) -> error.Error {
  body = Body { error: @name, message: @message, problems: copy problems.first_items(max_listed) }
  error.with_attachment(
    error.new(@status, "{self}"),
    attachment_name,
    json.encode(body).into_bytes(),
  )
}

pub fn refuse_if_any(problems: [Problem], refusal: Refusal) {
  if not problems.is_empty() { fail refusal.because(problems) }
}

// Makes the response for every failure. The library's own have no list of problems.
pub fn error_response(request: Request, failure: error.Error) -> Response {
  for (name, body) in failure.attachments() {
    if name == attachment_name {
      return http.json(failure.status, body.utf8() else panic("`because` attaches JSON"))
    }
  }

  http.coded_errors(request, failure)
}
