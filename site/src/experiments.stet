// Ready-made ways to put the controller in trouble.
import ./clock { Minute }
import ./control/crops { Crop }
import ./control/overrides { Override }
import ./world/bay { Change }
import ./world/greenhouse { Event }

pub data Experiment {
  key title: Text,
  about: Text,
  minute: Minute,
  crop: Crop,
  changes: List<Change>,
}

pub fn Experiment.actions(self) -> List<Event> {
  @changes.map(change => Event { minute: @minute, crop: @crop, change })
}

pub const all: List<Experiment> = [
  Experiment {
    title: "Fool the vote",
    about: "Two frozen sensors outvote the honest one.",
    minute: clock.at(:monday, 14),
    crop: :cucumbers,
    changes: [:freeze(:a), :freeze(:b)],
  },
  Experiment {
    title: "Jam a vent before the frost",
    about: "The heater can't keep up with an open roof.",
    minute: clock.at(:monday, 15),
    crop: :seedlings,
    changes: [:jam],
  },
  Experiment {
    title: "Mist a shut bay",
    about: "The condensation flag cuts your override off.",
    minute: clock.at(:tuesday, 16),
    crop: :tomatoes,
    changes: [
      :override(:vents, Override { level: 0, until: clock.at(:tuesday, 23) }),
      :override(:mist, Override { level: 100, until: clock.at(:tuesday, 23) }),
    ],
  },
  Experiment {
    title: "Open up for the gale",
    about: "The wind shuts your vents, and later lets go.",
    minute: clock.at(:thursday, 6),
    crop: :lettuce,
    changes: [:override(:vents, Override { level: 100, until: clock.at(:thursday, 22) })],
  },
  Experiment {
    title: "Beat the controller",
    about: "Mold is three hours away. Can you stop it?",
    minute: clock.at(:thursday, 15, minutes: 30),
    crop: :cucumbers,
    changes: [],
  },
]
