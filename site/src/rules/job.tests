import ./rigging { Side }
import ./samples { heavy_job, lopsided_load, opening_job }

fn lengths(job: Job) -> List<(Int, Int)> {
  job.working_pairs().map(pair => (Int(pair.left), Int(pair.right)))
}

test "the hook goes where the slings meet, to the nearest centimeter" {
  (left, right, hook_x, rise) = each(
    (260, 380, -80, 205),
    (380, 260, 80, 205),
    (290, 380, -63, 230),
    (290, 350, -40, 210),
    (260, 320, -36, 162),
    (260, 260, 0, 100),
    (380, 380, 0, 295),
  )
  expect Pair { left, right }.rig(lopsided_load()) == Rig { load: lopsided_load(), hook_x, rise }
}

test "every pair's slings, measured to that hook, have their lengths from the locker" {
  for left in locker {
    for right in locker {
      rig = Pair { left, right }.rig(lopsided_load())
      expect Side.all.map(side => rig.sling_length(side).round()) == [F64(left), F64(right)]
    }
  }
}

test "a pair has its tilt, angles and pulls" {
  (left, right, tilt, angles, pulls) = each(
    (260, 380, -1.4, (51, 34), (1664, 1275)),
    (290, 350, 5.6, (52, 31), (1721, 1241)),
    (260, 350, 2.8, (48, 29), (1792, 1369)),
  )
  rig = Pair { left, right }.rig(opening_job(210).load)
  expect rig.tilt().is_near(tilt, 0.05)
  expect (rig.sling_angle(:left), rig.sling_angle(:right)) == angles
  expect (rig.pull(:left), rig.pull(:right)) == pulls
}

test "a pair that needs exactly the headroom has room" {
  pair = Pair { left: 290, right: 350 }
  expect opening_job(210).has_room_for(pair) and not opening_job(200).has_room_for(pair)
}

test "a pair works only if it has room, hangs level and has no shallow sling" {
  expect lengths(opening_job(210)) == [(260, 380)]
  expect lengths(opening_job(200)) == []
  expect lengths(heavy_job(180)) == []
  expect lengths(heavy_job(190)) == [(260, 350)]
  expect lengths(heavy_job(210)) == [(260, 350), (290, 350)]

  // 2.90 and 3.80 m has room here, but tilts 3.1°.
  expect lengths(heavy_job(260)) == [(260, 350), (290, 350), (320, 380)]
}

test "a job that's heavy on the right takes the same pairs the other way round" {
  var job = heavy_job(260)
  for edit part in job.load.parts { part.x = -part.x }
  expect lengths(job) == [(350, 260), (350, 290), (380, 320)]
}

test "the lists have every length and every headroom that there is" {
  expect List.filled_by(1000, n => n).filter_map(n => SlingLength.of(n)) == locker
  expect List.filled_by(1000, n => n).filter_map(n => Headroom.of(n)) == headrooms
}
