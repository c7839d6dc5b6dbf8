// How much of a carriage's position rests on rolling that no gap sensor has checked.

import ./layout { Position }
import ./odometer { Travel, capped }

// The rolling each way that a carriage's position rests on, since it was last measured from a wall.
pub data Unseen { left: Position = 0, right: Position = 0 }

pub fn Unseen.net(self) -> Position { capped(@right - @left) }

// The defaults are a wall's, which is never in question.
pub data Footing {
  // Whether no run of measured aisles joins the carriage to a wall.
  is_adrift: Bool = false,
  unseen: Unseen = Unseen {},

  // How far it has rolled in this move, either way, since it was last measured from a wall.
  unchecked: Position = 0,

  // Whether its group was last held to it.
  is_anchor: Bool = false,
}

pub fn Footing.roll(edit self, travel: Travel) {
  @unchecked = capped(@unchecked + travel.abs())
  @unseen.left = capped(@unseen.left + max(-travel, 0))
  @unseen.right = capped(@unseen.right + max(travel, 0))
}
