// The blank screens that later jobs have taken, and that could be moved to an earlier job's color.
import ../../src/board { JobCard, JobColor }
import ../../src/shown_screens { ShownScreen }

fn can_move(screen: ShownScreen, color: JobColor) -> Bool {
  screen.is_taken
    and screen.stage is :clean | :coated
    and screen.mesh == color.ink.mesh
    and screen.purpose is some(owner)
    and owner.date > color.date
}

pub fn has_any_for(color: JobColor, rack: [ShownScreen]) -> Bool {
  claim result == any screen in rack { is_later_blank(color, screen) }

  rack.any(screen => can_move(screen, color))
}

// Every taken screen is on a card, so the board doesn't have to fetch the rack.
pub fn count_for(color: JobColor, cards: [JobCard]) -> Int {
  cards.sum(card => card.colors.count(it => it.screen is some(screen) and can_move(screen, color)))
}

// The job that can best spare its screen comes first.
pub fn choices_for(color: JobColor, rack: [ShownScreen]) -> List<ShownScreen> {
  claim is_permutation(result, rack.filter(screen => is_later_blank(color, screen)))
  claim every i in 1..result.size { may_precede(result[i - 1], result[i]) }

  rack.filter(screen => can_move(screen, color)).sorted_by(screen => {
    owner = screen.purpose else panic("a taken screen has a job")
    (-Int(owner.date.day_number()), screen.number)
  })
}

// The claims use this, and the code uses `can_move`, so that one slip can't change both.
spec fn is_later_blank(color: JobColor, screen: ShownScreen) -> Bool {
  owner = screen.purpose else return false
  screen.is_taken
    and screen.stage is not :exposed | :finished
    and color.ink.mesh == screen.mesh
    and color.date < owner.date
}

spec fn may_precede(first: ShownScreen, second: ShownScreen) -> Bool {
  first.purpose is some(a)
    and second.purpose is some(b)
    and (a.date > b.date or (a.date == b.date and first.number <= second.number))
}
