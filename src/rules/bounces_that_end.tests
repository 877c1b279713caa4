// Bounces that the model brings to an end aren't diagnosed, however brief their contacts.
// bounce_modes.tests checks that none of their events is lost.
import server/scenarios
import ../main { golf_model, with_model }
import ../settings { Settings }
import ./helpers/drops { Restitution, drop_ball, drop_with_contacts }
import ./helpers/story { Story }

test "bounces that end aren't diagnosed" {
  events = `
    event bounce when y falls if vy < -2 { REBOUND }
    event settle when y falls if vy >= -2 { stop }
    `
  expect drop_ball(0.5, 0.0, 0.0, events).log() == "bounce@1 bounce@2 bounce@2.5 settle@2.75"
  expect drop_ball(0.0, 0.0, 0.0, events).log() == "bounce@1 settle@1"
  elastic = drop_ball(1.0, 0.0, 0.0, events)
  expect elastic.outcome.ending == :time_up and elastic.firings.size == 150
}

test "a ball that bounces from turf onto a hard path comes to rest" {
  story = drop_with_contacts(0.8, "if n < 3 then 5e-4 else 5e-6", least_speed: 0.1)
  expect story.outcome.ending == :stopped("settle") and story.firings.size == 2 * 21 + 1
}

type Firmness = Int where 2 <= it <= 7
type Bounce = Int where 1 <= it <= 12

// From this bounce on, a contact takes 10^-briefness seconds, or less as the ball slows.
type Surface { from: Bounce, briefness: Firmness, follows_speed: Bool }
type Surfaces = List<Surface> where it.size <= 4

test "bounces that end aren't diagnosed, however the ground changes" (
  percent: Restitution,
  surfaces: Surfaces,
) {
  var contact = "1e-3"
  for surface in surfaces.sorted_by(surface => surface.from) {
    share = if surface.follows_speed { "-vy / 10" } else { "1" }
    contact = "if n >= {surface.from} then 1e-{surface.briefness} * {share} else {contact}"
  }

  e = 0.6 + F64(percent) / 200.0
  story = drop_with_contacts(e, contact, least_speed: 0.1)
  expect story.outcome.ending == :stopped("settle")
  expect F64(story.firings.size) == 2.0 * (F64(0.01).ln() / e.ln()).ceil() + 1.0
}

// The turf stops the ball with a steady push, and sends it back with a weaker one. So its contacts
// shrink with its hops, and are briefer.
fn drop_on_turf(restitution: F64, push: F64, least_speed: F64) -> Story {
  events = `
    event land when y falls if vy < -LEAST { goto squash }
    event settle when y falls { stop } }
    mode squash { y' = vy; vy' = PUSH; event bottom when vy rises { goto spring } }
    mode spring { y' = vy; vy' = PUSH * SHARE; event lift_off when y rises { goto flight }
    `
  filled = events.replace("LEAST", "{least_speed}").replace("PUSH", "{push}")
  drop_ball(restitution, 0.0, 0.0, filled.replace("SHARE", "{restitution * restitution}"))
}

test "bounces that end aren't diagnosed for their brief contacts" {
  story = drop_on_turf(0.8, 1e4, 1e-3)
  expect story.outcome.ending == :stopped("settle") and story.firings.size == 3 * 42 + 1
}

test "bounces on any turf go on until they come faster than the resolution" (
  percent: Restitution,
  firmness: Firmness,
) {
  (e, push) = (0.2 + F64(percent) / 100.0, F64(10.0).powi(firmness))

  // A hop lasts a fifth of the ball's speed, so the last of these is shorter than the resolution.
  var speed = 10.0, bounces = 0
  while speed / 5.0 >= Settings {}.resolution {
    speed *= e
    bounces += 1
  }

  settled = drop_on_turf(e, push, speed / e.sqrt())
  expect settled.outcome.ending == :stopped("settle") and settled.firings.size == 3 * bounces + 1
  endless = drop_on_turf(e, push, 0.0).outcome
  expect endless.ending is :diagnosed(:endless(_, _)) and endless.point.state[1].is_near(0.0, 1e-9)
}

test "odd shots come to rest too" with scenarios {
  shot = each("launch_degrees=90", "launch_degrees=-5", "launch_speed=0")
  with_model(golf_model, "events m --set {shot}", result => {
    expect result.exit_code == 0 and result.stderr == "" and result.stdout.contains(" rest ")
  })
}
