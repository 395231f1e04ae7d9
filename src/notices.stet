// The line under the lanes: a puzzle's opening, the last step, a hint or a refusal.
import extra/tui { Run, Style }
import ./app { App }
import ./moves { Action, Refusal }
import ./writer

pub fn line(app: App) -> Run {
  Run { text: notice_text(app), style: Style { bold: app.notice.is_about_the_cursor() } }
}

fn notice_text(app: App) -> Text {
  match app.notice {
    :opening => match app.course {
      :seeded(_) => opening_text(app.number)
      :taught(_) => app.course.story(app.number) else plain_opening
    }
    :did(deed) => writer.of_deed(deed)
    :refused(refusal) => refusal_text(refusal)
    :hint(action) => hint_text(action)
    :undid => "You took back your last step."
    :nothing_to_undo => "There's no step to take back."
  }
}

table refusal_text(refusal: Refusal) -> Str {
  :not_a_shortfall      => "Only a shortfall can be restored. Look for one that says \"less\"."
  :is_a_shortfall       => "A shortfall is something missing, not an amount. Restore it first."
  :no_like_term         => "The other side has no amount of this kind to balance it against."
  :leaves_too_little    => "That would leave an amount no larger than its shortfall. Restore that first."
  :not_the_leading_kind => "Scale the squares. Only when there are none do you scale the roots."
  :nothing_to_scale     => "Nothing can be scaled now. Restore or balance first."
  :already_single       => "That's a single one already."
}

table hint_text(action: Action) -> Str {
  :restore => "Hint: this shortfall diminishes the amount above it. Press r to restore it."
  :balance => "Hint: both sides have some of these. Press b to balance them."
  :scale   => "Hint: there should be just one of these. Press s to scale."
}

const plain_opening = "Bring the equation to one of the six forms."

table opening_text(number: Int) -> Str {
  1    => "A shortfall hangs under the amount that it diminishes. Point at it with the arrows, and press r to restore it by adding it to both sides."
  2    => "Both sides have an amount of the same kind. Point at either, and press b to take the smaller from both."
  3    => "A standard form has a single square, or with no squares a single root. Point at them, and press s to scale."
  else => plain_opening
}
