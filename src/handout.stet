// What a teacher gets from one run: the text to print and the pages to save.
import ./commentary { Commentary }
import ./edition { Edition }
import ./grid { Grid }
import ./key { draw_key }
import ./maker { Made }
import ./puzzle { Puzzle }
import ./sheet { draw_sheet }
import ./steps_page { draw_steps }
import ./tutor { tell_steps, working_text }
import ./working { work_out }

pub data Page { file: Text, picture: Text }

// A part of the handout, which has some of its text and some of its pages.
pub data Section { text: Text, pages: List<Page> }

// Returns the puzzle, and then the working if it's wanted.
pub fn handout_for(edition: Edition, has_steps: Bool) -> List<Section> {
  (made, told) = edition.make()
  var sections: List<Section> = [puzzle_section(edition, made, told)]
  if has_steps { sections.push(working_section(edition, made.puzzle, told)) }
  sections
}

fn puzzle_section(edition: Edition, made: Made, told: Commentary) -> Section {
  grid = Grid.for_race(made.puzzle.course, made.puzzle.answer)
  name = edition.name()
  Section {
    text: "{name}\n\n{told.page(grid.course)}",
    pages: [
      Page { file: edition.file_name("sheet"), picture: draw_sheet(grid, told, name) },
      Page { file: edition.file_name("key"), picture: draw_key(grid, made, told, name) },
    ],
  }
}

fn working_section(edition: Edition, puzzle: Puzzle, told: Commentary) -> Section {
  steps = tell_steps(told, work_out(puzzle))
  picture = draw_steps(puzzle.course, steps, told, edition.name())
  Section { text: working_text(steps), pages: [Page { file: edition.file_name("steps"), picture }] }
}
