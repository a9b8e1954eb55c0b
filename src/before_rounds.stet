// What was saved before games had rounds. The store reads each such game as its round 1.
import server/store
import ./state { LookSeconds, Phase, PlayerKey, RoundKey, Title }
import ./turns { Turn }

pub data GameV1 {
  title: Title,
  host_id: Text,
  look_seconds: LookSeconds,
  started: Moment,
  phase: Phase = :copying,
}

pub GameV1 is store.Row

pub data SeatV1 { joined: Moment, turn: Turn = :not_started, is_done: Bool = false }

pub SeatV1 is store.Row

pub fn round_key(code: Text) -> RoundKey? { (code, 1) }

pub fn player_key(key: (Text, Text)) -> PlayerKey? { (key.0, 1, key.1) }
