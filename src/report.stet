// How well a house was printed.
import ./job { Job }

// These count layers. One with both a slump and a seam is in both of those counts.
pub data Report { planned: Size, sound: Size, slumps: Size, seams: Size, missing: Size }

pub fn Report.new(job: Job) -> Report {
  layers = job.stacks.flat_map(stack => stack.layers)
  planned = job.plan.volume()
  Report {
    planned,
    sound: layers.count(layer => layer.is_sound()),
    slumps: layers.count(layer => layer.is_slumped),
    seams: layers.count(layer => layer.has_seam),
    missing: planned - layers.size,
  }
}

// This rounds down, so that only a flawless house scores 100.
pub fn Report.score(self) -> Int { @sound * 100 / @planned }

pub table stars(score: Int) -> Str {
  100     => "★★★"
  90..=99 => "★★☆"
  60..=89 => "★☆☆"
  else    => "☆☆☆"
}

pub table verdict(score: Int) -> Str {
  100     => "Flawless. The inspector wants to move in."
  90..=99 => "It passes, with a few remarks."
  60..=89 => "It stands, but don't lean on it."
  else    => "Condemned. Call it a sculpture."
}

test "one flaw costs the third star" {
  score = Report { planned: 400, sound: 399, slumps: 1, seams: 0, missing: 0 }.score()
  expect score == 99 and stars(score) == "★★☆"
}
