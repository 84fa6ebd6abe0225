// These are the answers to the practice series.
import ./outcome { likeliest_parent, outcome_of }

fn score(place: Series, take stages: List<Stage>) -> Int? {
  parent = try likeliest_parent(place.rocks)
  outcome = try outcome_of(place.rocks, Model { parent, stages })
  (try outcome.fit).score()
}

test "Raven Ridge has a good answer" {
  expect score(raven_ridge(), [
    stage(110, [(:olivine, 1000)]),
    stage(380, [(:olivine, 100), (:augite, 340), (:calcic_plagioclase, 560)]),
    stage(270, [
      (:iron_olivine, 50), (:iron_augite, 390), (:sodic_plagioclase, 430), (:magnetite, 105),
      (:ilmenite, 25),
    ]),
  ]) == 985
}

test "Cinder Lake has a good answer, once the stranger is left out" {
  answer: List<Stage> = [
    stage(170, [(:olivine, 330), (:augite, 520), (:calcic_plagioclase, 150)]),
    stage(300, [(:hornblende, 380), (:calcic_plagioclase, 480), (:augite, 80), (:magnetite, 60)]),
    stage(190, [
      (:hornblende, 330), (:sodic_plagioclase, 330), (:calcic_plagioclase, 200),
      (:orthopyroxene, 65), (:magnetite, 60), (:apatite, 15),
    ]),
  ]
  var place = cinder_lake()
  expect (score(place, answer) else 1000) < 300
  place.rocks[4].is_counted = false
  expect score(place, answer) == 984
}

test "Gannet Island has a good answer" {
  expect (score(gannet_island(), [
    stage(200, [(:olivine, 330), (:augite, 670)]),
    stage(370, [
      (:iron_olivine, 50), (:augite, 260), (:calcic_plagioclase, 510), (:magnetite, 105),
      (:ilmenite, 55), (:apatite, 20),
    ]),
    stage(160, [
      (:iron_augite, 130), (:iron_olivine, 150), (:sodic_plagioclase, 580), (:magnetite, 60),
      (:ilmenite, 45), (:apatite, 35),
    ]),
  ]) else 0) > 970
}
