// The ways that a run can fail, each with its exit code and its wording.
import glue
import io
import scan
import ./embedded { ReadDifferently }
import ./requirements { Fault }
import ./shrink { Difference, Uncheckable }

pub table Trouble | exit_code: u8 {
  unconfirmed     | 1
  bad_input       | 2
  lost_output     | 3
}

pub data Failure { trouble: Trouble, message: Text }

pub fn bad_input(message: Str) -> Failure { Failure { trouble: :bad_input, message } }

pub fn unreadable(error: io.Error) -> Failure { bad_input("{error.unquoted()}") }

pub fn mistake_in(file_name: Str, mistake: scan.ParseError) -> Failure {
  bad_input("{file_name}:{mistake.line}:{mistake.column}: {mistake.message}")
}

pub fn lost_output(error: io.Error) -> Failure {
  Failure { trouble: :lost_output, message: "{error.unquoted()}" }
}

// `rethrow` fails with what stopped the run. That's how a failure of several types is passed on.
pub fn no_sheet(
  rethrow: fn() -> never fails Uncheckable | glue.LibraryError | Fault | Difference,
) -> Failure {
  reason = explain(rethrow).reason
  Failure { trouble: :unconfirmed, message: "no sheet was written, because {reason}" }
}

pub fn no_copy(
  file_name: Str,
  rethrow: fn() -> never fails Uncheckable | glue.LibraryError | Fault | Difference | ReadDifferently,
) -> Failure {
  doubt = explain(rethrow)
  lead = match doubt.subject {
    :element => ""
    :message => "{file_name} can't be confirmed: "
    :new_text => "{file_name} can't be confirmed with a block's new text: "
  }

  Failure { trouble: :unconfirmed, message: "no copy was written, because {lead}{doubt.reason}" }
}

// Why a result can't be confirmed, and what that reason is about.
data Doubt { subject: Subject, reason: Text }
type Subject = element | message | new_text

fn explain(
  rethrow: fn() -> never fails Uncheckable | glue.LibraryError | Fault | Difference | ReadDifferently,
) -> Doubt {
  rethrow() catch e {
    return match e {
      Uncheckable(found) => Doubt { subject: :element, reason: explain_uncheckable(found) }
      glue.LibraryError(error) => Doubt {
        subject: :message,
        reason: "the old module failed: {error.message}",
      }
      ReadDifferently(_) => Doubt {
        subject: :message,
        reason: "some mail client would read its copy differently",
      }
      Fault(fault) => Doubt { subject: :new_text, reason: fault.message }
      Difference(found) => Doubt { subject: :new_text, reason: explain_difference(found) }
    }
  }
}

fn explain_uncheckable(found: Uncheckable) -> Text {
  element = found.element
  reason = "the <{element.tag}> at {found.file_name}:{element.line} can't be checked"
  if element.templated is some(name) { return "{reason}: its {name} has a template tag" }
  if element.tag != "select" { return reason }
  "{reason}: it needs a </select>, with only <option> and <optgroup> tags before that"
}

fn explain_difference(found: Difference) -> Text {
  "it changes the <{found.kind.tag}> at {found.file_name}:{found.kind.line}, at width {found.width}"
}
