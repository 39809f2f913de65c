// The blank screens that later jobs have taken, and that could be moved to an earlier job's color.
import ../../src/board { JobCard, JobColor }
import ../../src/shown_screens { ShownScreen }

fn can_move(screen: ShownScreen, color: JobColor) -> Bool {
  screen.is_taken
    and screen.stage is :clean | :coated
    and screen.mesh == color.ink.mesh
    and screen.purpose is some(owner)
    and owner.date > color.date
}

pub fn has_any_for(color: JobColor, rack: [ShownScreen]) -> Bool {
  rack.any(screen => can_move(screen, color))
}

// Every taken screen is on a card, so the board doesn't have to fetch the rack.
pub fn count_for(color: JobColor, cards: [JobCard]) -> Int {
  cards.sum(card => card.colors.count(it => it.screen is some(screen) and can_move(screen, color)))
}

// The job that can best spare its screen comes first.
pub fn choices_for(color: JobColor, rack: [ShownScreen]) -> List<ShownScreen> {
  rack.filter(screen => can_move(screen, color)).sorted_by(screen => {
    owner = screen.purpose else panic("a taken screen has a job")
    (-Int(owner.date.day_number()), screen.number)
  })
}
