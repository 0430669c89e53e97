// The problems that a first visit starts with. Two have been given typical mistakes.
import ./problem { Answer, Given, Problem, Step }

pub const samples: List<Problem> = [long_kick, stopping_distance, kettle]

const long_kick = Problem {
  number: "3.14",
  title: "A long kick",
  statement: "A ball is kicked from level ground at 25.0 m/s, 35.0° above the horizontal. "
    + "How far away does it land, and how high does it rise?",
  givens: [
    Given { id: 1, symbol: "v0", value: "25.0 m/s", note: "launch speed", earlier: ["22.0 m/s"] },
    Given { id: 2, symbol: "theta", value: "35.0°", note: "launch angle" },
    Given { id: 3, symbol: "g", value: "9.81 m/s^2", note: "free-fall acceleration" },
  ],
  steps: [
    Step {
      id: 4,
      note: "Find the upward part of the launch velocity.",
      symbol: "v_y",
      formula: "v0 sin(theta)",
      shown: "14.34 m/s",
    },
    Step {
      id: 5,
      note: "The flight lasts twice as long as the climb.",
      symbol: "t",
      formula: "2 v_y / g",
      shown: "2.9 s",
    },
    Step {
      id: 6,
      note: "All that time, the ball moves forward at a steady speed.",
      symbol: "R",
      formula: "v0 t cos(theta)",
      shown: "59.4 m",
    },
    Step {
      id: 7,
      note: "At the top, the upward speed is zero.",
      symbol: "h",
      formula: "v_y^2 / (2 g)",
      shown: "10.5 m",
    },
  ],
  answers: [
    Answer { id: 8, step: 6, printed: "59.4 m" },
    Answer { id: 9, step: 7, printed: "8.12 m" },
  ],
}

const stopping_distance = Problem {
  number: "4.7",
  title: "Stopping distance",
  statement: "A driver at 72 km/h takes 0.75 s to react, and then brakes at 6.0 m/s². "
    + "How far does the car go before it stops?",
  givens: [
    Given { id: 1, symbol: "v", value: "72 km/h", note: "speed" },
    Given { id: 2, symbol: "t1", value: "0.75 s", note: "reaction time" },
    Given { id: 3, symbol: "a", value: "6.0 m/s^2", note: "deceleration" },
  ],
  steps: [
    Step { id: 4, note: "The driver reacts.", symbol: "d1", formula: "v t1", shown: "15 m" },
    Step { id: 5, note: "The car brakes.", symbol: "d2", formula: "v^2 / (2 a)", shown: "33 m" },
    Step { id: 6, note: "Add the two parts.", symbol: "d", formula: "t1 + d2", shown: "48 m" },
  ],
  answers: [Answer { id: 7, printed: "48 m" }],
}

const kettle = Problem {
  number: "14.6",
  title: "Boiling a kettle",
  statement: "How long does a 2.20 kW kettle take to bring 1.50 kg of water from 18.0 °C to the boil?",
  givens: [
    Given { id: 1, symbol: "P", value: "2.20 kW", note: "power" },
    Given { id: 2, symbol: "m", value: "1.50 kg", note: "mass of water" },
    Given { id: 3, symbol: "c", value: "4186 J/(kg K)", note: "specific heat of water" },
    Given { id: 4, symbol: "T1", value: "18.0 °C", note: "starting temperature" },
    Given { id: 5, symbol: "T2", value: "100.0 °C", note: "boiling point" },
  ],
  steps: [
    Step { id: 6, note: "Find the rise.", symbol: "DeltaT", formula: "T2 - T1", shown: "82.0 °C" },
    Step { id: 7, note: "Find the heat.", symbol: "Q", formula: "m c DeltaT", shown: "514.9 kJ" },
    Step { id: 8, note: "Power is heat over time.", symbol: "t", formula: "Q / P", shown: "234 s" },
  ],
  answers: [Answer { id: 9, printed: "3.90 min" }],
}
