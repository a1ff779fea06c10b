import ./open_calls { CallKey }
import ./spelling { spell_out }

// Why a Writer refused a step. Its text is safe to print, and its key is just as it was given.
pub type Refusal =
  | no_open_call(CallKey)
  // Such a call would be open after one branch, and not after another.
  | branches_differ(CallKey)
  | no_open_block
  | branch_in_optional
  | unclosed_block

Refusal is Shown {
  fn text(self) -> Text {
    match self {
      :no_open_call(key) => "there is no open call {describe(key)}"
      :branches_differ(key) =>
        "a call {describe(key)} is left open in one branch and not in another"
      :no_open_block => "there is no open block"
      :branch_in_optional => "an optional block has only one branch"
      :unclosed_block => "a block was begun and not ended"
    }
  }
}

fn describe(key: CallKey) -> Text {
  route = "from {key.caller} to {key.callee}"
  spell_out(if key.id is some(id) { "{route} with the id {id}" } else { route })
}
