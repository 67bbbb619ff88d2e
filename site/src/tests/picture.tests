// What's drawn on the canvas. These need a GPU, which is slow.
import shading { vec2 }
import test_tabs { css, wait }
import ../helpers/canvas { color_of, drag, draw, run_unseen, tap }
import ../helpers/opening { open_page, with_picture }
import ../helpers/readings { by_pattern }
import ../helpers/steps { start_over, start_trial }
import ../helpers/walls { coated }
import ../helpers/worlds { twin_after }
import ../picture/trail { Trail }
import ../rules/branches
import ../rules/plan
import ../rules/trial { Trial }

with test_tabs

test "the first picture has the paints, the forest, and the moths that don't match" {
  set_time_limit(480s)
  tab = open_page(setup: with_picture)
  draw(tab)
  (lichen, clay) = (color_of(tab, vec2(200, 150)), color_of(tab, vec2(380, 570)))
  expect lichen.g > lichen.r + 10 and clay.r > clay.g + 50
  expect color_of(tab, vec2(950, 900)).g < 80
  expect color_of(tab, vec2(1150, 420)).g > 200

  twin = twin_after(0)
  strays = twin.colony.moths.filter(moth => {
    moth.wings().pattern == :clay and twin.bark.look_at(moth.home).pattern == :soot
  })

  expect strays.size > 1
  for moth in strays { expect color_of(tab, moth.body.at).r > 110 }
}

test "a hunting bird is drawn on the trunk, under a bubble with its last catch" {
  set_time_limit(480s)
  tab = open_page(setup: with_picture)
  run_unseen(tab, 4900ms)
  draw(tab)
  great_tit = twin_after(5).birds[3]
  expect great_tit.activity == :looking and great_tit.memory.catches.first() == :stripes

  breast = color_of(tab, great_tit.at() + vec2(12 * great_tit.facing, 7))
  expect breast.r > 200 and breast.g > 200 and breast.b < 120
  expect color_of(tab, great_tit.at() - vec2(0, 85)).b > 240
  expect color_of(tab, great_tit.at() - vec2(0, 68)).b < 130
}

test "at night the moon is out, and the birds sleep on their branches" {
  set_time_limit(480s)
  tab = open_page(setup: with_picture)
  run_unseen(tab, 42s)
  draw(tab)
  expect color_of(tab, vec2(1185, 350)).r > 200 and color_of(tab, vec2(1150, 640)).r < 70
  robin_face = color_of(tab, branches.roost(0) + vec2(-16, -6))
  expect robin_face.r > robin_face.b + 100
  blue_tit_wing = color_of(tab, branches.roost(1) + vec2(0, -5))
  expect blue_tit_wing.b > blue_tit_wing.r + 100
  expect color_of(tab, branches.all[1].top(70) + vec2(0, 14)).b < 70
}

test "a tap rings the place, and says how many moths were hiding there" {
  set_time_limit(480s)
  tab = open_page(setup: with_picture)
  wait(300ms)
  place = vec2(900, 750)
  tap(tab, place)
  wait(300ms)
  draw(tab)
  hiding = twin_after(0).colony.moths.count(moth => (moth.body.at - place).length() <= 130)
  expect hiding > 80 and tab.texts(css(".found")) == ["{hiding} moths!"]
  expect color_of(tab, place + vec2(0, 130)).r > 200

  run_unseen(tab, 4s)
  expect tab.count(css(".found")) == 0
}

test "zooming in fills the picture with the middle of the trunk" {
  set_time_limit(480s)
  tab = open_page(setup: with_picture)
  tab.click("Zoom in")
  draw(tab)
  clay = color_of(tab, vec2(220, 640))  // This now shows what was at (380, 570).
  expect clay.r > clay.g + 70
}

test "the picture comes back after the GPU has been lost" {
  set_time_limit(480s)
  tab = open_page(setup: with_picture)
  wait(1s)
  tab.lose_gpu()
  wait(3s)
  expect tab.is_visible("This page needs a browser with WebGPU.")
  run_unseen(tab, 6s)
  draw(tab)
  expect color_of(tab, vec2(1150, 420)).g > 200
}

test "a drag paints under the moths, which then stand out" {
  set_time_limit(480s)
  tab = open_page(setup: with_picture)
  tab.click("Chalk")
  tab.click("Fat brush")
  drag(tab, [vec2(300, 900), vec2(1070, 900)])
  draw(tab)

  along_stroke = List.filled_by(8, k => color_of(tab, vec2(840 + F32(k) * 25, 900)))
  expect along_stroke.count(color => color.b > 150) >= 3
  expect color_of(tab, vec2(960, 720)).b < 100
  exposed = twin_after(0).colony.moths.filter(moth => {
    moth.wings().pattern == :soot and moth.rests_within(vec2(950, 900), 35)
  })

  expect exposed.size > 3
  for moth in exposed { expect color_of(tab, moth.body.at).b < 100 }
  expect tab.count(css(".found")) == 0
}

test "at dusk moths fly, and the spots that one of them has tried are ringed by how well they match" {
  set_time_limit(480s)
  tab = open_page(setup: with_picture)

  // In the second world, the moth that's followed tries a bad spot as well as a good one.
  start_over(tab)
  run_unseen(tab, 31_900ms)
  draw(tab)
  twin = twin_after(32, seed: 2)
  followed = twin.colony.find(twin.spotlight?.id else -1) else panic("no moth is followed")
  matches =
    followed.search.samples.map(sample => sample.seen.middle.pattern == followed.wings().pattern)
  expect matches.has(true) and matches.has(false)
  for k, sample in followed.search.samples {
    ring = color_of(tab, sample.spot.center() + vec2(0, 17))
    expect if matches[k] { ring.g > ring.r + 60 } else { ring.r > ring.g + 60 }
  }

  // A cross is pale in its middle, where a tick leaves the badge black.
  badges = Trail.of(twin).badges.filter(badge => badge.sign != :dash)
  expect badges.any(badge => badge.sign == :tick) and badges.any(badge => badge.sign == :cross)
  for badge in badges {
    expect (color_of(tab, badge.at + vec2(-3, -3)).b > 128) == (badge.sign == :cross)
    expect color_of(tab, badge.at + vec2(3, -2)).b > 128
  }

  // Nothing on the trunk is bright blue but the hindwings of soot moths, which show only in flight.
  colors =
    List.filled_by(256, k => color_of(tab, vec2(840, 660) + vec2(F32(k % 16), F32(k / 16)) * 14))
  expect colors.count(color => color.b > color.r + 30 and color.b > 150) >= 12
}

test "through a bird's eyes, a moth that stands out is ringed, and a hidden one is gone" {
  set_time_limit(480s)
  tab = open_page(setup: with_picture)
  tab.click(css(".hunter", showing: "Robin"))
  draw(tab)
  twin = twin_after(0)
  chalk_moths = twin.colony.moths.filter(moth => moth.wings().pattern == :chalk)
  plain = chalk_moths.first_where(moth => moth.rests_within(vec2(600, 400), 150)) else panic("none")
  hidden = chalk_moths.filter(moth => moth.rests_within(vec2(900, 250), 30))
  expect color_of(tab, plain.body.at + vec2(0, 15)).b > 110
  expect hidden.all(moth => color_of(tab, moth.body.at).r < 150)

  tab.click("Use my own eyes")
  draw(tab)
  expect color_of(tab, plain.body.at + vec2(0, 15)).b < 110
  expect hidden.count(moth => color_of(tab, moth.body.at).r > 150) > hidden.size / 2
}

test "a painting outlasts a GPU that's lost and found while the tab is hidden" {
  set_time_limit(480s)
  tab = open_page(setup: with_picture)
  tab.click("Coat the whole trunk")
  wait(1s)
  tab.hide()
  tab.lose_gpu()
  wait(9s)
  tab.show()
  draw(tab)
  expect color_of(tab, vec2(1150, 420)).g > 200 and color_of(tab, vec2(-4, 560)).r < 50
  expect by_pattern(tab, :trunk)[3] == "100%"
}

test "the picture shows a trial's moths, and a bird's eyes work on them" {
  set_time_limit(480s)
  tab = open_page(setup: with_picture)
  tab.click("Coat the whole trunk")
  start_trial(tab)
  tab.press("f")
  run_unseen(tab, 5100ms)
  tab.press("p")
  draw(tab)
  var twin = Trial(coated(:soot), plan.usual)
  while twin.world.time < 71.5 { twin.step() }
  in_middle = twin.world.colony.moths.filter(moth => moth.rests_within(vec2(540, 500), 200))
  chalk = in_middle.filter(moth => moth.wings().pattern == :chalk)
  expect chalk.size > 20
  expect chalk.count(moth => color_of(tab, moth.body.at).g > 100) > chalk.size * 3 / 4

  tab.click(css(".hunter", showing: "Robin"))
  draw(tab)
  ringed = in_middle.filter(moth => color_of(tab, moth.body.at + vec2(0, 15)).r > 110)
  expect ringed.count(moth => moth.wings().pattern == :chalk) > chalk.size * 3 / 4
  expect ringed.count(moth => moth.wings().pattern == :soot) < (in_middle.size - chalk.size) / 4
}
