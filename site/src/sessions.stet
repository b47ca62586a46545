// The finished runs. Only the answers are saved, and each verdict is worked out afresh from them.
import json { Json }
import ./reading { Hint }
import ./run { trial_count }
import ./solids { Solid }
import ./trial { Trial }
import ./verdict { judge }

pub type WholeRun = List<Trial> where it.size == trial_count

pub data Session { key id: Int, solid: Solid, ended: Moment, trials: WholeRun }

pub fn Session.balance(self) -> Hint? { judge(@trials).balance() }

// The oldest session is first.
pub data History { sessions: List<Session> = [], last_id: Int = 0 }
pub History is Json

// Returns the new session's id.
pub fn History.add(edit self, solid: Solid, ended: Moment, trials: WholeRun) -> Int {
  @last_id += 1
  @sessions.push(Session { id: @last_id, solid, ended, trials })
  @last_id
}
