import ./open_calls { CallKey }

// Why a Writer refused a step.
pub type Refusal = no_open_call(CallKey)

Refusal is Shown {
  fn text(self) -> Text {
    match self {
      :no_open_call(key) => "there is no open call {describe(key)}"
    }
  }
}

fn describe(key: CallKey) -> Text {
  route = "from {key.caller} to {key.callee}"
  if key.id is some(id) { "{route} with the id {id}" } else { route }
}
