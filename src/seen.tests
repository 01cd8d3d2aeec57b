// The server's replies, as the random days read them.
import json { Json }

pub data SeenLine { shape: Text, color: Text, glaze: Text?, needed: Int, reserved: Int }
pub data SeenPanel is Json { id: Text, due: Text?, status: Text, kit: List<SeenLine> }

// Dates are in order as text, and this puts no date after them all.
pub fn SeenPanel.date(self) -> Text { @due else "never" }

pub data SeenLeftover is Json { glaze: Text, shape: Text, pieces: Int }
pub data SeenWriteOff is Json { panel: Text?, shape: Text, glaze: Text, pieces: Int }
pub data SeenGlaze is Json { name: Text, color: Text, tiles: Int }

pub data SeenBatch is Json {
  id: Text,
  cutter: Text,
  glaze: Text,
  shape: Text,
  tiles: Int,
  pieces: Int,
  expected_breakage_percent: Int,
}

pub data SeenCount is Json { good: Int, unused_tiles: Int }

pub data SeenPay is Json {
  cutter: Text,
  pieces_accepted: Int,
  earned_centimes: Int,
  owed_centimes: Int,
}

pub data SeenPayout is Json { id: Text, amount_centimes: Int, voided_at: Moment? }

pub data SeenNeed {
  glaze: Text,
  tiles: Int,
  tiles_needed: Int,
  tiles_short: Int,
  panels: List<Text>,
}

pub data SeenFiring { color: Text, tiles_needed: Int, panels: List<Text> }
pub data SeenNeeds is Json { glazes: List<SeenNeed>, to_fire: List<SeenFiring> }

pub data SeenForecast {
  id: Text,
  due: Text?,
  missing: Int,
  held_up: Bool,
  ready_on: Text?,
  late: Bool,
}

pub data SeenSchedule is Json { panels: List<SeenForecast> }
