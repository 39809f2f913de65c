// The blank screens that later jobs have taken, and that could be moved to an earlier job's color.
import ../../src/board { JobColor }
import ../../src/shown_screens { ShownScreen }

pub fn can_move(screen: ShownScreen, color: JobColor) -> Bool {
  screen.is_taken
    and screen.stage is :clean | :coated
    and screen.mesh == color.ink.mesh
    and screen.purpose is some(owner)
    and owner.date > color.date
}

// The job that can best spare its screen comes first.
pub fn choices_for(color: JobColor, rack: [ShownScreen]) -> List<ShownScreen> {
  rack.filter(screen => can_move(screen, color)).sorted_by(screen => {
    owner = screen.purpose else panic("a taken screen has a job")
    (-Int(owner.date.day_number()), screen.number)
  })
}
