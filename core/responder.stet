// The gantry's side of the numbering, which tells a new command from a resend. Only the fake uses
// it, but it's here so that proved.stet can cover it, since nothing in a .fakes file is proved.

import ./frames { Frame, Refusal }

must not panic

pub type Responder { last_reply: Frame? = none }

pub fn Responder.new() -> Responder { Responder {} }

pub type Action =
  | carry_out
  | refuse
  | skip  // It's a resend, or out of sequence.

pub data Answer { reply: Frame, action: Action }

// Decides what to do with a request. `refusal` is why the machine couldn't do it just now, if so.
pub fn Responder.answer(edit self, request: Frame, refusal: Refusal?) -> Answer {
  // A `:begin` is never taken for a resend, or a job that jammed there couldn't be started again.
  if request.command is not :begin {
    out_of_sequence = Answer {
      reply: Frame { ..request, kind: :refused(:out_of_sequence) },
      action: :skip,
    }

    previous = @last_reply else return out_of_sequence
    if request.sequence == previous.sequence and request.command == previous.command {
      return Answer { reply: previous, action: :skip }
    }

    if request.sequence != Int(previous.sequence) + 1 { return out_of_sequence }
  }

  answer = if refusal is some(reason) {
    Answer { reply: Frame { ..request, kind: :refused(reason) }, action: :refuse }
  } else {
    Answer { reply: Frame { ..request, kind: :acknowledged }, action: :carry_out }
  }

  @last_reply = answer.reply
  answer
}

// For claims: the reply that a resend would get.
pub spec fn Responder.remembered(self) -> Frame? { @last_reply }
