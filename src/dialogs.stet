// The dialogs, which take every key while they're open.
import extra/term_ui as ui
import ./app { App }
import ./design { Design }
import ./panes
import ./questions { Question }

// `refused` says why the last answer wasn't taken.
pub data Prompt { question: Question, typed: Text, refused: Text = "" }

pub type Dialog = prompt(Prompt)

const dialog_width: ui.Length = :fixed(60)

pub fn ask(design: Design, question: Question) -> Dialog {
  :prompt(Prompt { question, typed: question.wording(design).suggested })
}

// Draws the dialog, and returns the one that's open afterward.
pub fn show(edit app: App, take dialog: Dialog) -> Dialog? {
  match take dialog {
    :prompt(prompt) => show_prompt(edit app, prompt)
  }
}

fn show_prompt(edit app: App, take asked: Prompt) -> Dialog? {
  wording = asked.question.wording(app.design())
  var prompt = asked, is_entered = false, is_canceled = false
  ui.dialog(wording.title, wording.title, width: dialog_width, () => {
    is_entered = ui.text_input("answer", edit prompt.typed)
    is_canceled = ui.is_pressed(:escape)
    if not prompt.refused.is_empty() { ui.text(prompt.refused, style: panes.alarm) }
    ui.text(wording.hint, style: panes.muted)
  })

  if is_canceled { return none }
  if not is_entered { return :prompt(prompt) }

  next = prompt.question.answer(edit app, prompt.typed) catch e {
    return :prompt(Prompt { ..prompt, refused: e.reason })
  }

  next.map(question => ask(app.design(), question))
}
