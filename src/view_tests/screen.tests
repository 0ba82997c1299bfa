// Reads the screens as a player would. The rows and columns are written out here, and not taken
// from the drawing code, so that a test fails if something moves.

// The desk's rows. The three after the header are in the close-up.
pub const header_row = 0
pub const marker_row = 2
pub const bits_row = 4
pub const letters_row = 6
pub const status_row = 7
pub const prompt_row = 13
pub const headings_row = 14
pub const line_up_rows: List<Int> = [15, 16, 17, 18, 19, 20, 21, 22]

pub fn scrap_row(index: Int) -> Int { 9 + index }

// The rows of the briefing's first page.
pub const example_letters_row = 11
pub const doubt_sample_row = 15

// The verdict's rows.
pub const headline_row = 0
pub const alibi_row = 2
pub const pay_row = 5
pub const scraps_heading_row = 7
pub const evidence_rows: List<Int> = [20, 21]
pub const footnote_row = 22

// What a scrap said, and what was left of it.
pub fn written_row(index: Int) -> Int { 8 + 3 * index }
pub fn remains_row(index: Int) -> Int { 9 + 3 * index }

// Two things that the status line says before a letter has been read.
pub const carry_on = "In step. Carry on from here."
pub const in_doubt = "The reader will be in step once it has passed a clean 011."

pub fn lines_of(screen: Str) -> List<Text> { screen.lines().map(line => copy line.trim_end()) }

pub fn text_on(screen: Str, row: Int) -> Text { screen.lines()[row].trim() }

pub fn status_on(desk_screen: Str) -> Text { text_on(desk_screen, status_row) }

// The row above the line-up, which has the clue's line, its answer or the offer of pay.
pub fn prompt_on(desk_screen: Str) -> Text { text_on(desk_screen, prompt_row) }

pub fn bit_on(desk_screen: Str) -> Int {
  text_on(desk_screen, marker_row).strip_prefix("▼ bit ")?.to_int() else panic("no bit is shown")
}

pub fn reward_on(desk_screen: Str) -> Int {
  text_on(desk_screen, header_row).cut('$').1?.to_int() else panic("no reward is shown")
}

fn text_between(screen: Str, row: Int, start: Size, end: Size) -> Text {
  screen.lines()[row].pad_end(80).char_list()[start..end].map(char => "{char}").join("").trim()
}

// A suspect as the desk lists them. `traits` has the word under each heading, such as KEPT.
pub data Listed { key: Text, name: Text, traits: Map<Text, Text> }

// Goes by the words alone, and calls none of the game's logic.
pub fn Listed.is_cleared_by(self, clue: Str) -> Bool {
  word = @traits.get(clue.cut(' ').0) else panic("{clue} doesn't begin with a heading")
  clue.trim_suffix("*").ends_with(" {word}.") == clue.contains(" NO ")
}

pub fn line_up_on(desk_screen: Str) -> List<Listed> {
  line_up_rows.map(row => Listed {
    key: text_between(desk_screen, row, 0, 2),
    name: text_between(desk_screen, row, 3, 18),
    traits: Map.of([21, 29, 37, 45], at => {
      (
        text_between(desk_screen, headings_row, at, at + 8),
        text_between(desk_screen, row, at, at + 8),
      )
    }),
  })
}

// The notebook is to the right of the line-up.
pub fn notebook_on(desk_screen: Str) -> List<Text> {
  line_up_rows.map(row => text_between(desk_screen, row, 56, 80)).filter(clue => clue != "")
}

pub fn suspects_left_on(desk_screen: Str) -> List<Listed> {
  notebook = notebook_on(desk_screen)
  line_up_on(desk_screen).filter(listed => not notebook.any(clue => listed.is_cleared_by(clue)))
}

pub fn evidence_on(verdict: Str) -> List<Text> {
  evidence_rows
    .flat_map(row => [12, 29, 46, 63].map(at => text_between(verdict, row, at, at + 17)))
    .filter(clue => clue != "")
}
