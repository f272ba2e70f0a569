// Says, for claims, just what the county is due to do in a minute. None of it runs in the game.
import ./atlas { Stretch }
import ./evidence { Minute }
import ./shares { Settlement }
import ./terrain { Terrain }
import ./voice { Voice }

// All that the county goes by. `rewards` and `earlier` are from the minute before.
pub data Inspection {
  rewards: Map<Stretch, Minute>,
  earlier: Terrain,
  terrain: Terrain,
  voice: Voice,
  now: Minute,
}

spec fn Inspection.has_changed(self, stretch: Stretch) -> Bool {
  @terrain.is_dry(stretch) != @earlier.is_dry(stretch)
}

spec fn Inspection.is_voice_right(self, stretch: Stretch) -> Bool {
  (@voice.balance(stretch, @now) > 0) == @terrain.is_dry(stretch)
}

// When the reward that's left on this road was posted, if one is.
pub spec fn Inspection.reward_left(self, stretch: Stretch) -> Minute? {
  if @is_voice_right(stretch) { return none }
  if @has_changed(stretch) { some(@now) } else { @rewards.get(stretch) }
}

pub spec fn Inspection.payment(self, name: Text, stretch: Stretch) -> Int {
  posted = @rewards.get(stretch) else return 0
  if @has_changed(stretch) or not @is_voice_right(stretch) { return 0 }
  settlement = Settlement { stretch, is_dry: @terrain.is_dry(stretch), posted, now: @now }
  settlement.share_of(name, @voice) else 0
}

pub spec fn Inspection.earnings(self, name: Text, stretches: [Stretch]) -> Int {
  stretches.sum(stretch => @payment(name, stretch))
}

pub proof fn Inspection.does_no_harm(self, name: Text, stretch: Stretch) {
  // The county never takes my money.
  claim @payment(name, stretch) >= 0

  // A payment uses up a reward, and it takes another flooding or reopening to post one.
  claim if @payment(name, stretch) > 0 { @rewards.has(stretch) and @reward_left(stretch) is none }
  claim if @reward_left(stretch) is some(posted) {
    if @terrain.surface(stretch) == @earlier.surface(stretch) {
      @rewards.get(stretch) == posted
    } else {
      posted == @now
    }
  }

  // A lie earns me nothing, and nor does what I've retracted, or showed before the road changed.
  claim if @payment(name, stretch) > 0 {
    @voice.dossier(stretch).story_of(:driver(name)) is some((finding, at))
      and finding is not :retracted
      and finding.is_open == @terrain.is_dry(stretch)
      and @terrain.surface(stretch) == @earlier.surface(stretch)
      and at >= @rewards[stretch]
  }
}
