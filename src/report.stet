// How well a house was printed.
import ./concrete { Stack }
import ./job { Job }

// These count layers. One with both a slump and a seam is in both of those counts.
pub data Report { planned: Size, sound: Size, slumps: Size, seams: Size, missing: Size }

pub fn Report.new(job: Job) -> Report {
  claim result.sound <= result.planned and (result.missing == 0) == job.is_complete()
  claim (result.slumps == 0) == has_no_slump(job.stacks)
  claim (result.seams == 0) == has_no_seam(job.stacks)
  claim (result.sound == result.planned) == is_flawless(job)

  proof counts_miss_no_flaw(job.stacks)
  planned = job.plan.volume()
  Report {
    planned,
    sound: job.stacks.sum(stack => stack.layers.count(layer => layer.is_sound())),
    slumps: job.stacks.sum(stack => stack.layers.count(layer => layer.is_slumped)),
    seams: job.stacks.sum(stack => stack.layers.count(layer => layer.has_seam)),
    missing: planned - job.wall(),
  }
}

pub spec fn is_flawless(job: Job) -> Bool {
  job.is_complete() and has_no_slump(job.stacks) and has_no_seam(job.stacks)
}

spec fn has_no_slump(stacks: [Stack]) -> Bool {
  every stack in stacks {
    every layer in stack.layers { not layer.is_slumped }
  }
}

spec fn has_no_seam(stacks: [Stack]) -> Bool {
  every stack in stacks {
    every layer in stack.layers { not layer.has_seam }
  }
}

proof fn counts_miss_no_flaw(stacks: [Stack]) {
  spec wall = stacks.sum(stack => stack.height())
  spec sound = stacks.sum(stack => stack.layers.count(layer => layer.is_sound()))
  spec slumps = stacks.sum(stack => stack.layers.count(layer => layer.is_slumped))
  spec seams = stacks.sum(stack => stack.layers.count(layer => layer.has_seam))
  claim (slumps == 0) == has_no_slump(stacks)
  claim (seams == 0) == has_no_seam(stacks)
  claim sound <= wall and (sound == wall) == (has_no_slump(stacks) and has_no_seam(stacks))

  if stacks.size > 0 { counts_miss_no_flaw(stacks[1..]) }
}

// This rounds down, so that only a flawless house scores 100.
pub fn Report.score(self) -> Int {
  claim result * @planned <= 100 * @sound < (result + 1) * @planned
  claim if @sound <= @planned { (result == 100) == (@sound == @planned) }

  @sound * 100 / @planned
}

pub table stars(score: Int) -> Str {
  100     => "★★★"
  90..=99 => "★★☆"
  60..=89 => "★☆☆"
  else    => "☆☆☆"
}

pub table Verdict | text: Str {
  flawless        | "Flawless. The inspector wants to move in."
  passes          | "It passes, with a few remarks."
  unfinished      | "Unfinished, so it can't pass."
  stands          | "It stands, but don't lean on it."
  condemned       | "Condemned. Call it a sculpture."
}

pub fn verdict(job: Job) -> Verdict {
  // A house passes exactly when every layer is there, and nine in ten of them are sound.
  claim (result is :flawless | :passes)
    == (job.is_complete() and 10 * Report(job).sound >= 9 * job.plan.volume())

  verdict_for(Report(job).score(), job.is_complete())
}

table verdict_for(score: Int, is_complete: Bool) -> Verdict {
  100     | _     => :flawless
  90..=99 | true  => :passes
  90..=99 | false => :unfinished
  60..=89 | _     => :stands
  _       | _     => :condemned
}
