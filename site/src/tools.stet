// The tools that a student can pick up.
import ./rules/friends { Reach }

pub table Tool | label: Str | is_brush: Bool | reach: Reach? {
  follow       | "Follow"   | false          | none
  send         | "Send"     | false          | none
  short        | "Short"    | true           | :short
  middling     | "Middling" | true           | :middling
  enormous     | "Enormous" | true           | :enormous
  erase        | "Erase"    | true           | none
}
