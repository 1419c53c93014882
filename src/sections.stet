// The stretches between checkpoints, and how often attempts fail in each.
part proofs/sections

import ./attempts { Attempt }
import ./geometry { Coordinate, Span, tile }
import ./level { Level }
import ./session { Session }

// Games often respawn a little short of the flag. That mustn't count as clearing the section
// before.
const respawn_margin = 2 * tile

// The first section has no entry, and the last has no exit, since only a finish clears it.
pub data Section { entry: Coordinate?, exit: Coordinate? }

pub fn sections_of(level: Level) -> List<Section> {
  claim are_sections_of(result, level)

  List.filled_by(level.checkpoints.size + 1, i => Section {
    entry: level.checkpoints.get(i - 1),
    exit: level.checkpoints.get(i),
  })
}

pub spec fn are_sections_of(all: [Section], level: Level) -> Bool {
  all.size == level.checkpoints.size + 1
    and all[0].entry is none
    and all[all.size - 1].exit is none
    and every i, x in level.checkpoints { all[i].exit == some(x) and all[i + 1].entry == some(x) }
}

pub fn Section.has(self, x: Int) -> Bool {
  // A checkpoint's column belongs to the section that it begins.
  claim result
    == ((@entry is none or (@entry is some(entry) and entry <= x))
      and (@exit is none or (@exit is some(exit) and x < exit)))

  not (@entry is some(entry) and x < entry) and not (@exit is some(exit) and x >= exit)
}

pub fn Section.span(self, level: Level) -> Span {
  Span { left: @entry else level.start.x, right: @exit else level.finish }
}

// How an attempt went at one place. It's `absent` if it never came there, and `unknown` if the log
// was cut off there.
pub type Verdict = absent | passed | failed | unknown

// The verdict on an attempt that came to a place and ended without getting past it.
pub fn stopped(attempt: Attempt) -> Verdict {
  if attempt.outcome is :cut_off { :unknown } else { :failed }
}

// An attempt that turns back and dies behind a checkpoint has failed the furthest section it
// reached.
pub fn Section.judge(self, attempt: Attempt) -> Verdict {
  claim (result != :absent) == reaches(attempt, self)
  claim (result == :failed) == fails_in(attempt, self)
  claim (result == :passed) == (reaches(attempt, self) and clears(attempt, self))

  spawn = attempt.first_point().x + respawn_margin
  if @exit is some(exit) and spawn >= exit { return :absent }
  if attempt.outcome is :finished { return :passed }
  furthest = max(attempt.extent.right, spawn)
  if @entry is some(entry) and furthest < entry { return :absent }
  if @exit is some(exit) and furthest >= exit { :passed } else { stopped(attempt) }
}

// Whether the attempt clears a section whose closing checkpoint is to the right of x.
pub fn clears_one_beyond(attempt: Attempt, x: Int, level: Level) -> Bool {
  claim result == any section in sections_of(level) {
    section.exit is some(exit) and exit > x and section.judge(attempt) == :passed
  }

  // Where a section begins makes no difference to whether it's cleared.
  level.checkpoints.any(
    exit => exit > x and Section { entry: none, exit }.judge(attempt) is :passed
  )
}

spec fn begins_at_or_after(attempt: Attempt, x: Int) -> Bool { attempt.path[0].point.x >= x - 2000 }

spec fn gets_to(attempt: Attempt, x: Int) -> Bool {
  attempt.outcome == :finished
    or begins_at_or_after(attempt, x)
    or any sample in attempt.path { sample.point.x >= x }
}

spec fn reaches(attempt: Attempt, section: Section) -> Bool {
  (if section.entry is some(entry) { gets_to(attempt, entry) } else { true })
    and (if section.exit is some(exit) { not begins_at_or_after(attempt, exit) } else { true })
}

spec fn clears(attempt: Attempt, section: Section) -> Bool {
  if section.exit is some(exit) { gets_to(attempt, exit) } else { attempt.outcome == :finished }
}

pub spec fn fails_in(attempt: Attempt, section: Section) -> Bool {
  reaches(attempt, section) and not clears(attempt, section) and attempt.outcome != :cut_off
}

// The attempts that reached a place, by how they went there.
pub data Tally { passed: Size = 0, failed: Size = 0, unknown: Size = 0 }

pub fn Tally.add(edit self, verdict: Verdict) {
  match verdict {
    :absent => {}
    :passed => @passed += 1
    :failed => @failed += 1
    :unknown => @unknown += 1
  }
}

pub fn Section.tally(self, sessions: [Session]) -> Tally {
  claim is_tally_of(result, self, sessions)

  var tally = Tally {}
  for done, session in sessions {
    // The prover can find these two invariants, but takes most of a minute.
    invariant is_tally_of(tally, self, sessions[..done])

    spec before = tally
    for at, attempt in session.attempts {
      // Each count has grown by this session's attempts so far.
      invariant tally.failed
          == before.failed + session.attempts[..at].count(each => fails_in(each, self))
        and tally.passed
          == before.passed
            + session.attempts[..at].count(each => reaches(each, self) and clears(each, self))
        and tally.reached()
          == before.reached() + session.attempts[..at].count(each => reaches(each, self))

      tally.add(@judge(attempt))
    }
  }

  tally
}

pub spec fn is_tally_of(tally: Tally, section: Section, sessions: [Session]) -> Bool {
  tally.passed + tally.failed + tally.unknown
      == sessions.sum(session => session.attempts.count(attempt => reaches(attempt, section)))
    and tally.failed
      == sessions.sum(session => session.attempts.count(attempt => fails_in(attempt, section)))
    and tally.passed == sessions.sum(session => {
      session.attempts.count(attempt => reaches(attempt, section) and clears(attempt, section))
    })
}

pub fn Tally.reached(self) -> Int { @judged() + @unknown }

// How many attempts the failure rate is out of.
pub fn Tally.judged(self) -> Int { @passed + @failed }

// With no attempts to go by there's no rate, since 0% would say that the place is easy.
pub fn Tally.failure_percent(self) -> Int? {
  claim (result is none) == (@passed + @failed == 0)
  claim if result is some(percent) {
    0 <= percent <= 100
      and 2 * (percent * (@passed + @failed) - 100 * @failed).abs() <= @passed + @failed
  }

  if @judged() == 0 { none } else { (100 * @failed + @judged() / 2) / @judged() }
}

// Nobody's death is held against a section that they never saw, or against two sections.
pub proof fn blame_is_fair(attempt: Attempt, earlier: Section, later: Section) {
  require earlier.exit is some(exit) and later.entry is some(entry) and exit <= entry
  claim not (earlier.judge(attempt) == :failed and later.judge(attempt) == :failed)
  claim if earlier.judge(attempt) is :failed | :unknown { later.judge(attempt) == :absent }
}

// A crash isn't the level's fault.
pub proof fn cut_off_never_fails(attempt: Attempt, section: Section) {
  claim if attempt.outcome == :cut_off { section.judge(attempt) != :failed }
}

// Wherever something happens, even off the map, it's in just one section.
pub proof fn a_place_is_in_one_section(all: [Section], level: Level, x: Int) {
  require are_sections_of(all, level)
  claim all.count(section => section.has(x)) == 1

  sections_before(all, level, x, all.size - 1)
}

// Every death, restart by hand or quit fails just one section, and no other attempt fails any.
pub proof fn a_failure_is_in_one_section(all: [Section], level: Level, attempt: Attempt) {
  require are_sections_of(all, level)
  claim all.count(section => fails_in(attempt, section))
    == if attempt.outcome is :died | :restarted | :quit { 1 } else { 0 }

  if attempt.outcome is :died | :restarted | :quit {
    spec furthest = max(attempt.extent.right, attempt.path[0].point.x + 2000)
    a_place_is_in_one_section(all, level, furthest)
    count_same(all, section => fails_in(attempt, section), section => section.has(furthest))
  }
}
