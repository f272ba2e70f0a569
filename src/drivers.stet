// A player's van, and what it's doing.
import ./atlas { Place }

pub data Driver { place: Place = :village, cash: Size = 30 }
