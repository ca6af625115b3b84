// How the page tells her that it hasn't done something, and asks before it does what's doubtful.
import widgets/dialog
import widgets/toasts
import ../rules/night { Refusal }
import ../words

// Why a form that's still open wasn't saved, if it wasn't.
pub view FormProblem(problem: Text?, ...p) {
  if problem is some(text) { <p class="alert danger" role="alert" ...>{text}</p> }
}

// This is for a refusal that has no form to be shown in.
pub fn show_refusal(refusal: Refusal) { toasts.show(words.refusal(refusal), kind: :error) }

// Asks her, and returns whether she agreed. Another tab can change the question's `subject` while
// she thinks. Her yes then counts for nothing, and she's shown `if_changed`.
pub fn confirm_unchanged<T: Equal>(
  question: Str,
  detail: Str,
  accept: Str,
  subject: fn() -> T,
  if_changed: Str,
) -> Bool {
  asked_about = subject()
  if not await dialog.confirm(question, detail: detail, accept: accept) { return false }
  if subject() == asked_about { return true }
  toasts.show(if_changed, kind: :error)
  false
}
