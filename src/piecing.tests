import ./code
import ./helpers { proved_by_rule }
import ./scrap { Scrap }

fn proved_by(readings: [Reading]) -> List<Text> {
  all_clues.filter(clue => proves(readings, clue)).map(clue => clue.statement()).sorted()
}

// Reads all of `text` in sure letters. The E before it puts the reader in step.
fn sure(text: Str) -> List<Reading> { Scrap.new("E{text}").read_from(0)[1..] }

test "a piece proves a clue only if no other sentence has it" {
  expect proved_by(sure("O H")) == ["KEPT NO HEN."]
  expect proved_by(sure("THIEF KEPT A HEN")) == ["KEPT A HEN."]
  expect proved_by(sure("A CAKE. THIEF DRANK M")) == ["DRANK MEAD.", "HAD A CAKE."]
  expect proved_by(sure(each("", " HEN.", "THIEF DRANK NO ", "O R", "KEPT NO "))) == []
}

test "every stretch of every sentence proves what the rule says" {
  sentence = "THIEF {each(all_clues).statement()} RCA"
  readings = sure(sentence)
  for start in 0..sentence.size {
    for end in start..=sentence.size {
      expect proved_by(readings[start..end]) == proved_by_rule(readings[start..end])
    }
  }
}

test "a doubtful or unread letter breaks the run" {
  var readings = sure("DRANK NO RUM.")
  expect proved_by(readings[..6] + readings[9..]) == []

  readings[8].trust = each(:adrift, :damaged)
  expect proved_by(readings) == []
}

test "a tear breaks the run, though what's left reads as another clue" {
  var scrap = Scrap.new("THIEF DRANK NO RUM.")
  scrap.tear(code.encode("THIEF DRANK ").size, code.encode("NO ").size)
  expect proved_by(scrap.read_from(0)) == []
}
