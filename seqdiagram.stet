// Turns calls, replies and notes among participants into a text sequence diagram. Start with a
// Writer, whose `finish` returns a Diagram.

pub module

import ./src/activity
import ./src/diagram
import ./src/loops
import ./src/open_calls
import ./src/refusal
import ./src/steps
import ./src/trace
import ./src/writer

pub type Writer = writer.Writer
pub type Refusal = refusal.Refusal
pub type CallKey = open_calls.CallKey
pub type TraceError = trace.TraceError
pub type TraceProblem = trace.TraceProblem

pub type Diagram = diagram.Diagram
pub type Item = loops.Item
pub type Loop = loops.Loop
pub type Step = steps.Step
pub type Message = steps.Message
pub type Note = steps.Note
pub type Outcome = steps.Outcome
pub type BlockKind = steps.BlockKind
pub type Period = activity.Period
