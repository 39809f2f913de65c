// The jobs and screens as they're saved.
import ../share/orders { Order, Slot, Status }
import ../share/stages { HoldReason, Mesh, Stage }

pub data Job {
  order: Order,
  status: Status = :open,
  // The job whose artwork this one prints. That's its own number, unless it's a repeat order.
  original: Int,
}

// What's on one stencil. A repeat order's colors have the same designs as the original's.
pub data Design { original: Int, ink: Int }

pub fn Job.design_for(self, ink_id: Int) -> Design { Design { original: @original, ink: ink_id } }

pub data Screen {
  mesh: Mesh,
  stage: Stage = :clean,
  taken_for: Slot? = none,
  design: Design? = none,  // A finished screen has none if it's spoiled, or was dirty when it came.
  hold: HoldReason? = none,
  revision: Text = "",  // Each change sets this to a new id, which sorts after the earlier ones.
  is_spoiled: Bool = false,  // This tells a ruined stencil from one that's older than the app.
}
  where match stage {
    :clean | :coated => design is none and hold is none and not is_spoiled
    :exposed => taken_for is not none and design is not none and not is_spoiled
    :finished => taken_for is none and (design is none or not is_spoiled)
  }

// A line in a screen's history.
pub data Event { at: Moment, user_id: Text, what: Text }
