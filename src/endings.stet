// Counts a playtest's sessions by how they ended.
import ./session { Session }

pub data EndingCounts { finished: Size, quit: Size, cut_off: Size }

pub fn count(sessions: [Session]) -> EndingCounts {
  // Every session is counted once.
  claim result.finished + result.quit + result.cut_off == sessions.size
  claim result.finished == sessions.count(session => session.ending == :finished)
  claim result.quit == sessions.count(session => session.ending == :quit)

  EndingCounts {
    finished: sessions.count(session => session.ending is :finished),
    quit: sessions.count(session => session.ending is :quit),
    cut_off: sessions.count(session => session.ending is :cut_off),
  }
}
