// How each generated day begins, and how a long one's deeds are drawn.
import random { Rng }
import ../share/progress { Progress }
import ../share/roles { Role }
import ../share/stages { Stage, Step }
import ./draws { one_of }
import ./plain_board { plain_cards }
import ./plain_shop { Colors, Deed, Fineness, PlainShop }
import ./plain_waits { plain_waits }
import ./shop { first_day }

// Job 1001 is ready and 1002 is half ready. 1004 repeats 1003, whose screen is held.
pub const morning: List<Deed> = [
  :add(1, 2, :coarse, :coated),
  :add(3, 1, :coarse, :clean),
  :add(4, 2, :fine, :coated),
  :enter(3, :one(:coarse), true),
  :enter(2, :two(:coarse, :fine), false),
  :enter(1, :one(:fine), true),
  :screen(1, :take_for(1_001, 0)),
  :screen(2, :take_for(1_002, 0)),
  :screen(5, :take_for(1_003, 0)),
  :screen(1, :mark(:expose)),
  :screen(2, :mark(:expose)),
  :screen(5, :mark(:expose)),
  :job(1_003, :print),
  :job(1_003, :repeat(2)),
]

pub const turns_in_a_day = 80

// Draws until the plain shop accepts one.
pub fn valid_turn(edit rng: Rng, shop: PlainShop) -> (Role, Deed) {
  loop {
    (role, deed) = (one_of(edit rng, Role.all), any_deed(edit rng))
    var trial = copy shop
    if trial.attempt(role, deed) is :done { return (role, deed) }
  }
}

// Taking, moving, exposing and printing are drawn most, since they're seldom possible.
pub fn any_deed(edit rng: Rng) -> Deed {
  (number, job, day) = (1 + rng.below(6), 1_001 + rng.below(6), 1 + rng.below(3))
  (fineness, other) = (one_of(edit rng, Fineness.all), one_of(edit rng, Fineness.all))
  colors = one_of(edit rng, [Colors.one(fineness), Colors.two(fineness, other)])
  will_repeat = rng.below(2) == 0
  match rng.below(300) {
    0 => :enter(day, colors, will_repeat)
    1..=8 => :add(number, 1 + rng.below(2), fineness, one_of(edit rng, Stage.all))
    9..=10 => :screen(number, :retire)
    11..=13 => :screen(number, :change_mesh(fineness))
    14..=15 => :screen(number, :hold)
    16..=21 => :screen(number, :release)
    22..=23 => :job(job, :cancel)
    24..=26 => :job(job, :reopen)
    27..=30 => :job(job, :repeat(day))
    31..=32 => :job(job, :change(:recolor(colors)))
    33..=35 => :job(job, :change(:move_to(day)))
    36 => :job(job, :change(:expect_repeat(will_repeat)))
    37..=56 => :job(job, :print)
    57..=86 => :screen(number, :mark(:expose))
    87..=126 => :screen(number, :mark(one_of(edit rng, Step.all)))
    127 => :set_turnaround(1 + rng.below(2))
    128..=227 => :screen(number, :move_for(job, rng.below(2)))
    else => :screen(number, :take_for(job, rng.below(2)))
  }
}

// Otherwise the long days could go on passing, while they tried less and less.
test "ten long days have every kind of deed, and every kind of color on the board" {
  var met = Set<Text>()
  for seed in 0..10 {
    var shop = PlainShop {}, rng = random.new(seed)
    for deed in morning { _ = shop.attempt(:manager, deed) }
    for _ in 0..turns_in_a_day {
      (role, deed) = valid_turn(edit rng, shop)
      met.add(kind_of(deed, shop))
      _ = shop.attempt(role, deed)
      for color in plain_cards(shop).flat_map(card => card.colors) { met.add(color.progress.name) }
      if not plain_waits(shop, first_day).is_empty() { met.add("due_back") }
    }
  }

  others = """
    add enter take move reuse_for_repeat hold release change_mesh retire
    print cancel reopen repeat recolor move_to expect_repeat
    spoil_held_on_job spoil_held_in_rack spoil_in_rack set_turnaround due_back
    """
  for kind in others.words() { expect met.has(kind) }
  for step in Step.all { expect met.has(step.name) }
  for progress in Progress.all { expect met.has(progress.name) }
}

fn kind_of(deed: Deed, shop: PlainShop) -> Text {
  match deed {
    :add(_, _, _, _) => "add"
    :enter(_, _, _) => "enter"
    :screen(number, :mark(:spoil)) if shop.screen(number) is some(screen) => {
      match (screen.stage, screen.is_held) {
        (:exposed, true) => "spoil_held_on_job"
        (:finished, true) => "spoil_held_in_rack"
        (:finished, false) => "spoil_in_rack"
        else => "spoil"
      }
    }
    :screen(_, :mark(step)) => step.name
    :screen(number, :take_for(job, _)) => {
      is_repeat = shop.job(job)?.original != job
      if is_repeat and shop.screen(number)?.stage == :finished {
        "reuse_for_repeat"
      } else {
        "take"
      }
    }
    :screen(_, :move_for(_, _)) => "move"
    :screen(_, :hold) => "hold"
    :screen(_, :release) => "release"
    :screen(_, :change_mesh(_)) => "change_mesh"
    :screen(_, :retire) => "retire"
    :job(_, :print) => "print"
    :job(_, :cancel) => "cancel"
    :job(_, :reopen) => "reopen"
    :job(_, :repeat(_)) => "repeat"
    :job(_, :change(:recolor(_))) => "recolor"
    :job(_, :change(:move_to(_))) => "move_to"
    :job(_, :change(:expect_repeat(_))) => "expect_repeat"
    :set_turnaround(_) => "set_turnaround"
  }
}
