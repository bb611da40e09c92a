// The invented people on the practice calls.
import ./practice { Caller, Replies }
import ./questions { Situation }

pub const all: List<Caller> = [
  Caller {
    name: "Marta",
    greeting: "Hi! We've just finished the shopping, and now the car won't go anywhere.",
    truth: Situation {
      trouble: :breakdown,
      vehicle: :car,
      ceiling: :eight_feet,
      ground: :pavement,
      wheels: :rolling,
      drive: :front,
      riders: :four,
    },
    unsure_of: [:drive],
    replies: Replies {
      trouble: "It started fine, and then there was a bang and a lot of smoke.",
      vehicle: "A little hatchback.",
      ceiling: "We're on level three at the mall. The sign said 8 ft 2.",
      ground: "Concrete.",
      wheels: "We pushed it back into the space, so yes.",
      drive: "Goodness, I have no idea.",
      riders: "Me, my husband and the twins.",
    },
  },
  Caller {
    name: "Dev",
    greeting: "I'm late for work, and I'm still underneath my apartment building.",
    truth: Situation {
      trouble: :battery,
      vehicle: :suv,
      ceiling: :six_feet,
      ground: :pavement,
      wheels: :rolling,
      drive: :all_wheel,
      riders: :one,
    },
    unsure_of: [:wheels],
    replies: Replies {
      trouble: "I left the lights on all night, and now it only clicks.",
      vehicle: "One of those small SUVs.",
      ceiling: "It says 6 ft 8. My brother has to duck.",
      ground: "It's a painted concrete floor.",
      wheels: "I haven't tried, and I'm not pushing it in this suit.",
      drive: "There's an AWD badge on the back.",
      riders: "Just me.",
    },
  },
  Caller {
    name: "Walt",
    greeting: "Good morning. The wife and I seem to be staying another night.",
    truth: Situation {
      trouble: :breakdown,
      vehicle: :motorhome,
      ceiling: :open_sky,
      ground: :gravel,
      wheels: :rolling,
      drive: :rear,
      riders: :two,
    },
    unsure_of: [],
    replies: Replies {
      trouble: "All the coolant is on the ground, where it does no good.",
      vehicle: "Thirty feet of home on wheels.",
      ceiling: "Nothing up there but hawks.",
      ground: "Our pitch is paved, but it's two miles of dirt road to get here.",
      wheels: "She coasted in sweet as you like.",
      drive: "The back ones.",
      riders: "The wife and myself.",
    },
  },
  Caller {
    name: "Priya",
    greeting: "My car is showing every warning light that it owns.",
    truth: Situation {
      trouble: :breakdown,
      vehicle: :car,
      ceiling: :seven_feet,
      ground: :pavement,
      wheels: :stuck,
      drive: :all_wheel,
      riders: :one,
    },
    unsure_of: [],
    replies: Replies {
      trouble: "The screen says ‘Motor fault, do not drive.’ It's fully charged.",
      vehicle: "An electric sedan.",
      ceiling: "The bar at the entrance said 7 ft 6.",
      ground: "Asphalt.",
      wheels: "It won't come out of Park.",
      drive: "It has a motor at each end.",
      riders: "My two friends have taken the train, so only me.",
    },
  },
  Caller {
    name: "Jo",
    greeting: "So, funny story. How long until high tide, do you think?",
    truth: Situation {
      trouble: :breakdown,
      vehicle: :suv,
      ceiling: :open_sky,
      ground: :mud,
      wheels: :stuck,
      drive: :rear,
      riders: :three,
    },
    unsure_of: [:wheels, :drive],
    replies: Replies {
      trouble: "We drove through a wave, and the engine stopped with a clunk.",
      vehicle: "My dad's pickup. Please don't call him.",
      ceiling: "Ceiling? There are seagulls.",
      ground: "The beach. The soft part.",
      wheels: "I can't tell, they're half buried.",
      drive: "Dad would know. We're not asking Dad.",
      riders: "Me and two former friends.",
    },
  },
  Caller {
    name: "Coach Sam",
    greeting: "I've got half a soccer team here, and kickoff is at two.",
    truth: Situation {
      trouble: :no_spare,
      vehicle: :suv,
      ceiling: :ten_feet,
      ground: :pavement,
      wheels: :rolling,
      drive: :front,
      riders: :crowd,
    },
    unsure_of: [:drive],
    replies: Replies {
      trouble: "There's a screw in the tire. I took the spare out to fit the cones in.",
      vehicle: "A minivan.",
      ceiling: "We're at the gas pumps, under a roof that's marked 10 ft 6.",
      ground: "Concrete.",
      wheels: "I limped it in here, so yes.",
      drive: "I coach soccer.",
      riders: "Six kids, plus me.",
    },
  },
]
