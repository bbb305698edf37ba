// Ready-made ways to put the controller in trouble.
import ./clock { Minute }
import ./control/crops { Crop }
import ./control/overrides { Override }
import ./world/bay { Change }
import ./world/greenhouse { Event }

pub data Experiment {
  key title: Text,
  about: Text,
  minute: Minute,
  crop: Crop,
  changes: List<Change>,
}

pub fn Experiment.actions(self) -> List<Event> {
  @changes.map(change => Event { minute: @minute, crop: @crop, change })
}

pub const all: List<Experiment> = [
  fool_the_vote,
  jam_before_the_frost,
  mist_a_shut_bay,
  open_up_for_the_gale,
  beat_the_controller,
]

pub const fool_the_vote = Experiment {
  title: "Fool the vote",
  about: "Two frozen sensors outvote the honest one.",
  minute: clock.at(:monday, 14),
  crop: :cucumbers,
  changes: [:freeze(:a), :freeze(:b)],
}

pub const jam_before_the_frost = Experiment {
  title: "Jam a vent before the frost",
  about: "The heater can't keep up with an open roof.",
  minute: clock.at(:monday, 15),
  crop: :seedlings,
  changes: [:jam],
}

const mist_a_shut_bay = Experiment {
  title: "Mist a shut bay",
  about: "The condensation flag cuts your override off.",
  minute: clock.at(:tuesday, 16),
  crop: :tomatoes,
  changes: [
    :override(:vents, Override { level: 0, until: clock.at(:tuesday, 23) }),
    :override(:mist, Override { level: 100, until: clock.at(:tuesday, 23) }),
  ],
}

const open_up_for_the_gale = Experiment {
  title: "Open up for the gale",
  about: "The wind shuts your vents, and later lets go.",
  minute: clock.at(:thursday, 6),
  crop: :lettuce,
  changes: [:override(:vents, Override { level: 100, until: clock.at(:thursday, 22) })],
}

const beat_the_controller = Experiment {
  title: "Beat the controller",
  about: "Mold is three hours away. Can you stop it?",
  minute: clock.at(:thursday, 15, minutes: 30),
  crop: :cucumbers,
  changes: [],
}
