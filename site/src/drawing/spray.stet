// Short-lived marks of what happens to the ice: chips, splashes and the frost where plates join.
import browser
import math { tau }
import random { Rng }
import ../rules/point { Point, origin, toward }
import ../rules/sea { Event, Sea }
import ./pen { Pen, add_circle, fill_path, stroke_path }

type Kind = chip | ring

// `life` runs down from 1 to 0, over `seconds`.
data Fleck { kind: Kind, spot: Point, velocity: Point, size: F64, seconds: F64, life: F64 = 1.0 }

const most_flecks = 320

pub type Spray { flecks: List<Fleck>, rng: Rng }

pub fn Spray.new() -> Spray { Spray { flecks: [], rng: random.new(0) } }

pub fn Spray.add(edit self, event: Event) {
  match event {
    :knock(spot) => @scatter(spot, count: 2, speed: 34.0)
    :join(spot) => @ripple(spot, size: 22.0)
    :snap(spot, crack) => {
      @ripple(spot, size: 1.2 * crack.length())
      for step in 0..=8 {
        @scatter(spot + crack * (F64(step - 4) / 4.0), count: 4, speed: 75.0)
      }
    }
  }
}

fn Spray.scatter(edit self, spot: Point, count: Int, speed: F64) {
  for _ in 0..min(count, most_flecks - @flecks.size) {
    velocity = toward(tau * @rng.float()) * (speed * (0.3 + @rng.float()))
    (size, seconds) = (1.0 + 1.5 * @rng.float(), 0.6 + 0.9 * @rng.float())
    @flecks.push(Fleck { kind: :chip, spot, velocity, size, seconds })
  }
}

fn Spray.ripple(edit self, spot: Point, size: F64) {
  @flecks.push(Fleck { kind: :ring, spot, velocity: origin, size, seconds: 0.7 })
}

pub fn Spray.advance(edit self, seconds: F64) {
  for edit fleck in @flecks {
    fleck.spot += fleck.velocity * (seconds * fleck.life)
    fleck.life -= seconds / fleck.seconds
  }

  @flecks.retain(fleck => fleck.life > 0.0)
}

pub fn Spray.draw(self, pen: Pen) {
  pen.begin_path()
  for fleck in @flecks {
    if fleck.kind == :chip { add_circle(pen, fleck.spot, fleck.size * fleck.life.sqrt()) }
  }

  fill_path(pen, "#ffffff", 0.9)
  for ring in @flecks.filter(fleck => fleck.kind == :ring) {
    pen.begin_path()
    add_circle(pen, ring.spot, ring.size * (1.0 - ring.life * ring.life))
    stroke_path(pen, "#ffffff", 2.0, 0.7 * ring.life)
  }
}

// A snowflake grows wherever two plates are freezing together, so a join is never a surprise.
pub fn draw_bonds(pen: Pen, sea: Sea) {
  pen.begin_path()
  for _, bond in sea.bonds {
    if bond.progress < 0.25 { continue }
    for arm in 0..6 {
      trace_arm(pen, bond.spot, toward(tau * F64(arm) / 6.0) * (12.0 * (bond.progress - 0.2)))
    }
  }

  stroke_path(pen, "#1d6f98", 3.2, 0.55)
  stroke_path(pen, "#ffffff", 1.2)
}

fn trace_arm(pen: Pen, center: Point, arm: Point) {
  (fork, tip) = (center + arm * 0.55, center + arm)
  (left, right) = (fork + arm.rotate(toward(0.9)) * 0.36, fork + arm.rotate(toward(-0.9)) * 0.36)
  pen.move_to(center.x, center.y)
  pen.line_to(tip.x, tip.y)
  pen.move_to(left.x, left.y)
  pen.line_to(fork.x, fork.y)
  pen.line_to(right.x, right.y)
}

test "spray dies away, and a storm of knocks can't pile it up" {
  var spray = Spray()
  for _ in 0..1000 { spray.add(:knock(origin)) }

  expect spray.flecks.size == most_flecks
  spray.advance(1.5)
  expect spray.flecks.is_empty()
}
