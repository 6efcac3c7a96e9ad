// Helpers that the tests share.
import ./input
import ./mountain { Mountain }

// Reads lines that can use the junctions A to F without declaring them.
pub fn mountain_of(text: Str) -> Mountain {
  junctions = ["A", "B", "C", "D", "E", "F"].map(name => "junction {name}").join("\n")
  input.read([input.Source { name: "test", text: "{junctions}\n{text}" }])
}
