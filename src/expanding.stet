// Says which steps a diagram's items stand for, and expands their loops to get those.

import ./loops { Item, Loop, OwnTexts }
import ./steps { Step, with_text }

// The steps that a diagram's items stand for.
pub spec fn expanded(items: [Item]) -> [Step] { expanded_round(items, Map(), 0) }

// The steps that a body stands for in one round. Rounds are counted on through all the times that
// the loop is entered.
pub spec fn expanded_round(body: [Item], own_texts: OwnTexts, round: Int) -> [Step] {
  last = body.last() else return []
  expanded_round(body[..body.size - 1], own_texts, round) + match last {
    :step(step) => [own_step(step, own_texts, body.size - 1, round)]
    :repeat(inner) => expanded_rounds(inner, round * inner.count, inner.count)
  }
}

pub spec fn expanded_rounds(folded: Loop, first: Int, count: Int) -> [Step] {
  if count <= 0 { return [] }
  expanded_rounds(folded, first, count - 1)
    + expanded_round(folded.body, folded.own_texts, first + count - 1)
}

spec fn own_step(shown: Step, own_texts: OwnTexts, index: Int, round: Int) -> Step {
  texts = own_texts.get(index) else return shown
  if texts.get(round) is some(text) { with_text(shown, text) } else { shown }
}

pub fn expand(items: [Item]) -> List<Step> {
  claim result == expanded(items)

  var steps = List<Step>()
  add_round(edit steps, items, Map(), 0)
  steps
}

fn add_round(edit steps: List<Step>, body: [Item], own_texts: OwnTexts, round: Int) {
  claim steps == old steps + expanded_round(body, own_texts, round)

  for index, item in body {
    match item {
      :step(step) => {
        steps.push(
          if own_texts.get(index) is some(texts) { with_text(step, texts[round]) } else { step }
        )
      }
      :repeat(inner) => {
        for done in 0..inner.count {
          add_round(edit steps, inner.body, inner.own_texts, round * inner.count + done)
        }
      }
    }
  }
}
