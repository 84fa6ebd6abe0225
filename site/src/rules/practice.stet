// Three series to practice on. The places and the analyses are invented. Each was made by a model
// that the page can express, with some analytical noise added, so each has a good answer.
import ./melt { Stage, Steps }
import ./minerals { Mineral }
import ./mix { Mix, Share }
import ./model { Model }
import ./oxides { oxide_count }
import ./rock { Name, Percent, Rock }
import ./series { Explanation, Series }

pub fn all() -> List<Series> { [raven_ridge(), cinder_lake(), gannet_island()] }

// The percents are in the order of the oxides, from SiO₂ to P₂O₅.
pub fn lava(name: Name, percents: [Percent; oxide_count]) -> Rock {
  Rock.analyzed(name, oxide => percents[Int(oxide)])
}

fn stage(steps: Steps, shares: [(Mineral, Share)]) -> Stage {
  Stage { steps, mix: Mix.with_shares(shares) else panic("the shares don't total 100%") }
}

pub fn raven_ridge() -> Series {
  Series {
    name: "Raven Ridge",
    about: "Nine lavas from a rift. Iron climbs, and then falls. What began to crystallize?",
    rocks: [
      lava("RR-1", [48.98, 1.23, 14.32, 9.88, 11.06, 10.57, 2.12, 0.41, 0.15]),
      lava("RR-2", [50.15, 1.30, 15.27, 9.75, 9.16, 11.23, 2.28, 0.45, 0.16]),
      lava("RR-3", [50.59, 1.43, 16.26, 9.44, 6.93, 12.07, 2.39, 0.47, 0.17]),
      lava("RR-4", [51.09, 1.59, 15.61, 10.44, 6.41, 11.15, 2.57, 0.56, 0.20]),
      lava("RR-5", [51.41, 1.84, 14.71, 11.71, 5.62, 9.99, 2.83, 0.67, 0.27]),
      lava("RR-6", [52.66, 2.20, 13.94, 13.05, 4.89, 8.99, 3.18, 0.77, 0.28]),
      lava("RR-7", [54.47, 2.04, 14.08, 12.22, 4.31, 8.33, 3.36, 0.95, 0.37]),
      lava("RR-8", [56.27, 1.70, 14.42, 10.66, 3.62, 7.50, 3.43, 1.17, 0.46]),
      lava("RR-9", [58.78, 1.34, 14.69, 8.50, 2.89, 6.48, 3.66, 1.46, 0.59]),
    ],
    model: Model {
      parent: "RR-1",
      stages: [
        stage(110, [(:olivine, 1000)]),
        stage(380, [(:olivine, 110), (:augite, 360), (:calcic_plagioclase, 530)]),
        stage(260, [(:iron_augite, 450), (:sodic_plagioclase, 470), (:magnetite, 80)]),
      ],
    },
    explanations: raven_ridge_rivals(),
  }
}

fn raven_ridge_rivals() -> List<Explanation> {
  one_gabbro = Model {
    parent: "RR-1",
    stages: [stage(620, [(:olivine, 260), (:augite, 280), (:calcic_plagioclase, 460)])],
  }

  late_magnetite = Model {
    parent: "RR-1",
    stages: [
      stage(110, [(:olivine, 1000)]),
      stage(380, [(:olivine, 110), (:augite, 330), (:calcic_plagioclase, 560)]),
      stage(260, [(:iron_augite, 420), (:sodic_plagioclase, 440), (:magnetite, 140)]),
    ],
  }

  younger_parent = Model {
    parent: "RR-3",
    stages: [
      stage(420, [(:olivine, 100), (:augite, 350), (:calcic_plagioclase, 550)]),
      stage(300, [
        (:iron_augite, 430), (:sodic_plagioclase, 430), (:magnetite, 120), (:ilmenite, 20),
      ]),
    ],
  }

  [
    Explanation { team: "Hand Lenses", idea: "One gabbro all the way", model: one_gabbro },
    Explanation { team: "Rock Hammers", idea: "Magnetite comes in late", model: late_magnetite },
    Explanation { team: "Wet Boots", idea: "RR-3 is the parent", model: younger_parent },
  ]
}

fn cinder_lake() -> Series {
  Series {
    name: "Cinder Lake",
    about: "Nine lavas from a wet arc volcano. One of them may not belong to the family.",
    rocks: [
      lava("CL-1", [54.35, 1.13, 17.12, 7.80, 4.71, 8.21, 3.49, 1.27, 0.30]),
      lava("CL-2", [61.95, 0.72, 15.36, 5.98, 3.50, 5.18, 4.28, 1.99, 0.35]),
      lava("CL-3", [52.66, 1.10, 16.02, 8.31, 8.21, 9.81, 2.85, 0.95, 0.22]),
      lava("CL-4", [56.79, 1.06, 16.83, 7.37, 4.59, 7.43, 3.73, 1.47, 0.34]),
      lava("CL-5", [54.10, 1.62, 16.90, 7.60, 3.90, 6.60, 4.30, 3.10, 0.72]),
      lava("CL-6", [53.30, 1.19, 17.82, 8.30, 5.06, 8.95, 3.30, 1.13, 0.27]),
      lava("CL-7", [65.55, 0.52, 14.44, 4.79, 2.96, 3.91, 4.54, 2.35, 0.31]),
      lava("CL-8", [53.26, 1.17, 16.99, 8.18, 6.69, 9.42, 3.06, 1.03, 0.24]),
      lava("CL-9", [59.02, 0.95, 16.31, 6.78, 4.13, 6.28, 4.06, 1.67, 0.39]),
    ],
  }
}

fn gannet_island() -> Series {
  Series {
    name: "Gannet Island",
    about: "Eight alkali lavas from an ocean island. Watch what titanium and phosphorus do.",
    rocks: [
      lava("GI-1", [51.10, 2.40, 17.70, 9.83, 3.41, 6.75, 4.56, 2.33, 0.90]),
      lava("GI-2", [47.26, 2.83, 16.09, 11.28, 6.76, 9.95, 3.07, 1.39, 0.78]),
      lava("GI-3", [59.73, 1.15, 18.72, 5.09, 1.03, 1.93, 6.39, 4.42, 0.49]),
      lava("GI-4", [47.65, 3.06, 17.94, 11.60, 4.38, 9.53, 3.43, 1.56, 0.86]),
      lava("GI-5", [54.15, 1.91, 17.70, 8.51, 2.83, 4.94, 5.28, 2.85, 0.86]),
      lava("GI-6", [47.10, 2.57, 14.65, 11.08, 8.51, 10.29, 2.77, 1.24, 0.69]),
      lava("GI-7", [56.90, 1.64, 18.35, 7.10, 2.11, 3.75, 5.83, 3.57, 0.70]),
      lava("GI-8", [48.87, 2.72, 17.67, 10.62, 3.93, 8.11, 3.90, 1.87, 0.86]),
    ],
  }
}
